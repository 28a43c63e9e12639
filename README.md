# Merge desk
A TCP server on which reviewers clean up a customer list. It offers likely duplicates, best first, lets each reviewer try merges in a private transaction, and can separate a merged record again later. The cleaned list can be exported, whole or as the changes since last time.

    stet build
    REVIEWERS=ann:ann-0123456789abcdef tmp/main --listen 127.0.0.1:7000 --data data

REVIEWERS lists `name:token` pairs, with commas between them. Make each token from 16 random bytes. Any reviewer may send any request. Nothing is encrypted, so reach the server from other machines through a tunnel.

Stop the server before you copy, move or replace its data folder. A journal that was cut short, as by a bad copy, still opens with a warning in the log, and the later commits are then lost. But if the server was stopped cleanly it can tell that commits are missing, and won't start until you copy the folder again, or remove its `state.end` to go on without them.

**After you restore a backup, or lose the end of the journal, take a whole export.** Such a folder can't know which marks were given out, so it may accept an old one and leave changes out.

## A session
Connect with a client such as `nc 127.0.0.1 7000`, and type the lines after `>`.

    > LOGIN ann-0123456789abcdef
    OK "ann"
    > TRUST billing 90
    OK
    > TRUST shop 40
    OK
    > ADD [{"id":"b7","system":"billing","updated":"2019-03-01","name":"Robert Fischer","address":"12 Elm Street"}]
    OK 1
    > ADD [{"id":"s2","system":"shop","updated":"2024-06-09","name":"FISHER, Bob","address":"12 elm st.","phone":"212 555 0100"}]
    OK 1
    > CURSOR
    OK
    > FETCH 10
    OK [{"score":76,"a":{"id":"b7","system":"billing","updated":"2019-03-01","name":"Robert Fischer","address":"12 Elm Street"},"b":{"id":"s2","system":"shop","updated":"2024-06-09","name":"FISHER, Bob","address":"12 elm st.","phone":"212 555 0100"}}]
    > BEGIN
    OK
    > JOIN b7 s2
    OK {"sources":["b7","s2"],"name":{"value":"Robert Fischer","source":"b7","system":"billing"},"address":{"value":"12 Elm Street","source":"b7","system":"billing"},"phone":{"value":"212 555 0100","source":"s2","system":"shop"}}
    > COMMIT
    OK 1

## A page at a time
Near the top of the queue almost every pair is a true duplicate. So read a page, deal with the few wrong pairs, and accept the rest. Here the page is a1/a2, b1/b2 and c1/c2, shown without their fields, and the second is wrong.

    > CURSOR 90
    OK
    > FETCH 3
    OK [{"score":100,"a":{"id":"a1",...},"b":{"id":"a2",...}},{"score":100,"a":{"id":"b1",...},"b":{"id":"b2",...}},{"score":100,"a":{"id":"c1",...},"b":{"id":"c2",...}}]
    > BEGIN
    OK
    > DIFFER b1 b2
    OK
    > ACCEPT
    OK 2
    > COMMIT
    OK 3

Then fetch the next page. After a conflict or a ROLLBACK you still have this one, but none of your decisions. So **send your DIFFERs again** after BEGIN, and only then ACCEPT. If you forget one that a failed COMMIT lost, ACCEPT won't merge its sources, and names them. One that you dropped by ROLLBACK holds nothing back.

## The protocol
A *source* is one imported row, and never changes. A *record* is one or more sources that have been joined, and the id of any of them names it.

A request is one line of up to 1 MiB. The reply is one line too: `OK`, perhaps with JSON, or `ERR`, a code and an explanation. A write is answered once it's on disk.

| Request | What it does |
|-|-|
| `LOGIN token` | Signs in. Any other first line closes the connection. |
| `TRUST system 0-100` | Registers a system, or changes how far it's trusted. |
| `SYSTEMS` | Returns each system's trust. |
| `ADD [source, ...]` | Imports up to 100 sources, all or none, and returns how many were new. It's safe to send again. |
| `SOURCE id` | Returns a source as it was imported. |
| `SHOW id` | Returns the combined record. |
| `CURSOR [0-100]` | Starts this connection's cursor at the best pair. The number is the lowest score to offer. |
| `FETCH 1-100` | Returns that many more pairs, or fewer at the end. |
| `BEGIN` | Starts a transaction, which sees the data as it is now, with its own decisions. |
| `JOIN id id` | Merges two records, and returns the combined one. |
| `DIFFER id id` | Declares two sources different, for good. |
| `SEPARATE id` | Breaks a record up, and returns its sources. To take out just one, join the rest again. |
| `ACCEPT` | Joins the pairs on your page, and returns how many joins it made. |
| `COMMIT` | Saves the decisions, and returns how many there were. |
| `ROLLBACK` | Drops them. So does the end of the connection, or 30 minutes of silence. |
| `EXPORT [mark]` | Starts this connection's export in place of any earlier one, and returns a mark. It lists every record, or given a mark other than 0, those that have changed since. |
| `NEXT 1-100` | Returns that many more records, or fewer at the end, and after that none. |

JOIN, DIFFER, SEPARATE and ACCEPT need a transaction, and TRUST, ADD and EXPORT can't be in one.

**Sources** have an `id` and a `system` of 1 to 64 visible ASCII characters, and an `updated` date that's no later than tomorrow. They may have a `name`, `address`, `phone` and `email`, of up to 500 bytes each. Any other field is refused.

**A combined record** takes each field from the most trusted system that has it, then from the latest source, and then from the lowest id. A blank or a placeholder is used only if no source of the record has a real value, and then the same order decides among them. A value is a *placeholder* in just these cases:
- In any field: with case ignored, and punctuation and symbols read as spaces, it has no words, or its words are exactly "n a", "none", "null" or "unknown".
- In the phone field: it has seven or more digits, and they're all the same digit.

This list can't know every filler. Any other value counts as real, even "TBD", "NA" or a short phone number.

**Scores** are half for the name, and a quarter each for the address and the phone number. They ignore case, accents, punctuation, word order, and common English nicknames and abbreviations, and allow for initials and typos. Pairs under 60 aren't offered, nor are those that are merged or kept apart. Between two merged records, only the best pair is offered.

**Titles** are ignored too, except to tell a husband from his wife. If one name has Mr and none of Mrs, Ms and Miss, and the other has one of those three and no Mr, the pair scores at most 79, even with an equal email. A plain "J Smith" can still score 100 with each of them, and accepting both of those pairs merges all three.

**A phone field** may hold several numbers. It's cut at each "/", "," and ";", and at the word "or" in any case. If two or more pieces have seven or more digits each, the first three of those are the source's numbers. Otherwise the whole field is one number. Either way, an extension is dropped and a filler counts as missing. Two phones agree if any number of one agrees with any number of the other.

A field can't always show where a number ends, so this rule has limits. A fourth number is ignored. Numbers with only a space or "and" between them aren't told apart, nor is a short form such as "212 555 0100 / 0199". And "212/555-0100, 212/555-0199" loses its area codes.

**An extension** starts at "#" or the word "x", "ext" or "extension", in any case, after any digit, however short the number is. A word is a run of letters, so "fax" has no "x". The extension is the digits that come next, up to a space, a letter, a "#" or a cut. A full number after it still counts, as in "2345 x6 / 312 555 0177". But once a number has seven digits, counting an extension's and not leading zeros, any letter ends it and the rest is dropped. A "#" that comes before a later full number, after a cut or an extension, is only its label, as in "212 555 0100, Work # 312 555 0177".

A field can't always show what's an extension either. In "234567-12" and "234567 extn 12" it's read as part of the number, and in "212 555 0100, #1234567" as a second number. And in "Line 1 # 212-555-0100" the number is taken for an extension, and dropped. In "234567 x12 and 312 555 0177" the later number is dropped too, though after "/" or "," it would count.

**An equal email** makes a full match of whichever of the address and the phone scores lower, or of just one if they tie. The name is still half of the score. An email is usable if it isn't a placeholder and, without the spaces around it, has exactly one "@" with something on each side. Two usable emails are equal if they differ only in case and in those spaces, so dots, accents and "+" tags count. Different, missing or unusable emails change nothing.

**Text is compared in Unicode's composed form** (NFC), so it makes no difference whether a field was imported composed or decomposed. It's still stored and shown just as it came.

**Pairs are found at import.** When a new version matches differently, stored sources aren't compared with each other again, and stored pairs keep their scores. A new source is compared with the stored ones by the new rules.

**Your page** is what this connection's latest successful FETCH returned, in a transaction or not, and may be empty. It stays through ACCEPT, COMMIT and ROLLBACK, and a successful CURSOR clears it.

**ACCEPT** joins those pairs in the order in which they were offered, and doesn't move the cursor. It passes over a pair that's merged or kept apart in your transaction when you send it, or whose sources are together by its turn. Each join that it makes is one decision, in COMMIT's count, in conflicts and in the limit on a transaction.

It makes all of its joins or none. The first that can't be made gives `transaction_full`, `too_many_sources`, `different` or `differ_dropped`. You get `different` if the page's joins would chain together two sources that are declared different, as c1/c2 and c1/c3 would after `DIFFER c2 c3`. Settle one of those pairs by JOIN or DIFFER, and accept again.

**A dropped DIFFER** is one whose COMMIT ended in `conflict` or `maybe_saved`. Until this connection's next successful FETCH or CURSOR, an ACCEPT that would bring its sources together, even through a chain, gives `differ_dropped` and names both. Settle it by sending that DIFFER again, or by your own JOIN. Nothing is declared for you.

**A commit conflicts,** saves nothing and ends the transaction if, because of a commit since its BEGIN:
- a JOIN would bring together two sources that are declared different, or make too large a record
- a JOIN names a source whose record has been separated
- a JOIN would merge two records that each hold such a source
- a DIFFER names two sources that are now together
- a SEPARATE covers a source that another JOIN has named
- two sources that a SEPARATE left apart would end up together after all
- the sources of a dropped DIFFER, which are apart both in the saved data and in your transaction, would end up together in a record where ACCEPT made a join

The reply says which decision, as in `ERR conflict decision 2: bob declared a and c different`. Decisions that agree don't conflict, so if Ann joins a to b while Bob joins b to c, all three end up together.

**Other errors** change nothing and leave the transaction open: `unknown_command`, `bad_request`, `no_system`, `no_source`, `id_taken`, `future_date`, `no_cursor`, `no_page`, `no_export`, `no_mark` (higher than the present one), `no_transaction`, `in_transaction`, `different`, `differ_dropped`, `together`, `not_merged`, `too_many_sources` (over 1,000 in a record), `transaction_full`, `busy` and `not_saved`. The connection closes after `not_signed_in` and `too_long`, and after `busy` if the server has no room for it. After `maybe_saved`, or no reply, the transaction is over and the write may or may not have happened.

## Exports
An export shows the saved data at the moment of its EXPORT, whatever is committed, imported or trusted between NEXTs. Each record is just what SHOW gave then, and they come in order of their lowest source id, compared byte by byte. NEXT works in a transaction, but never shows its decisions. An export ends with its connection, and doesn't disturb a cursor.

A *mark* is a whole number that stands for the saved data at one moment. Marks never go down or expire, and any reviewer can use one any number of times, even after a crash. Exporting saves nothing.

Mark 1 is the empty list, so an export from it lists every record. A data folder from before exports opens with all of its data, and if it has any sources, the server moves it to mark 2 as it starts. **A version from before exports refuses any folder that's past mark 1,** so keep a backup if you may want to go back. Forcing it to open one drops the marks, as restoring a backup does. If you ever went back before that was refused, take a whole export once.

**A record has changed** if any of these has happened since the mark, even if it was later undone:
- One of its sources was imported.
- A committed JOIN or SEPARATE changed a record that one of its sources was in.
- The system of one of its sources was given a different trust, and the record now has two or more sources.

**The nightly routine** keeps a copy of the list up to date:
1. Send `EXPORT` with last night's mark. On the first night, send no mark, and start from an empty copy.
2. Send `NEXT 100` until the list is empty.
3. Drop each record of yours that shares a source with a listed one, and add those listed.
4. Only then keep the new mark for tomorrow. If anything failed on the way, start again with the old one.

If last night's mark was 3, and b7 and s2 have since been joined as above, your records b7 and s2 give way to this one:

    > EXPORT 3
    OK 4
    > NEXT 100
    OK [{"sources":["b7","s2"],"name":{"value":"Robert Fischer","source":"b7","system":"billing"},"address":{"value":"12 Elm Street","source":"b7","system":"billing"},"phone":{"value":"212 555 0100","source":"s2","system":"shop"}}]
    > NEXT 100
    OK []

After `no_mark`, a restore from a backup or a shortened journal, start over as on the first night.

Other reviewers are served during any export. One of changes takes time by their number, except that after a change of trust it reads every merged record.

## What's proved
These take the store's tables on trust. They hold for data that began empty and was written by this server, and nothing checks a data folder that came from elsewhere. Reading a request, handing it the right data and writing its reply are only tested.

**Saved data**
- No saved change puts two sources that were declared different in one record, or forgets a declaration.
- No saved change alters or removes a source. An import that's accepted stores each source just as it was parsed, and other contents under a stored id are refused.
- Only a COMMIT, or a TRUST or an ADD outside a transaction, changes the saved data once the server has started. Each is one change, and succeeds only once the store has confirmed it. What the store then does with it is only tested, and so is that starting changes nothing but an older folder's mark.

**Decisions**
- Joining two records makes one of just their sources. It's refused exactly when a source is unknown, or a declaration or the size limit stands in the way. A full transaction refuses it too, and that limit is only tested.
- A declaration binds the two sources that it names, and no others.
- Separating a record gives back all of its sources as they were imported. It leaves each on its own, and every other record as it was.

**Accepting a page**
- ACCEPT merges only records that hold a source on the page. It parts none, and changes no declaration.
- If it succeeds, each pair on the page is together in your transaction, unless a DIFFER already kept it apart. Your earlier decisions stay, and each new one is a join of a pair on the page that wasn't merged or kept apart.
- It never brings together the sources of a dropped DIFFER. While you have a page, each DIFFER of a COMMIT that fails and ends the transaction counts as dropped, until a FETCH or a CURSOR succeeds. No other DIFFER does.
- A refused ACCEPT leaves the transaction just as it was, and no ACCEPT changes the cursor or the page.

It's only tested that each of ACCEPT's merges is kept as a decision, for COMMIT to save. So are the order and number of the joins, when ACCEPT is refused, and that the page is the latest FETCH's. COMMIT is proved to refuse a chain between a dropped DIFFER's sources if it's told of that DIFFER and of ACCEPT's joins, and telling it is only tested.

**Commits**
- A successful commit has made all of its decisions, in order, and has changed no record or declaration in any other way. So its joins hold unless it later separated their sources, and a separated source is on its own unless it later joined it. This rests on check 1 under "What's checked as it runs".
- A commit never parts sources that another commit has joined since its BEGIN, and never brings together sources that one has separated since then, even through other sources.
- Sources that a commit separated are together afterwards only if they were together again in its own transaction.
- Each check for a conflict fails in exactly the cases listed under "A commit conflicts". That a commit makes every check, and is accepted if it passes them, is only tested.

These take it that a transaction begins from the saved data, and is committed to a later version of it. That's only tested.

**Combined records**
- A combined record is built from all of the record's sources and no others, each as it was imported and with its own system's trust. It lists each once, in order of id. SHOW's lookup is refused only for an unknown id.
- Each field has the value of the source that it names, and no other source beats that one on trust, then date, then lowest id, where a blank or a placeholder loses to any real value. A field is missing only if no source has it.
- A blank or a placeholder never hides a real value that another of those sources has. Telling which values are placeholders is only tested.
- A source on its own combines to exactly its own values.

**Scores**
- An email never lowers a score, and only changes it if both sources have the same usable one.
- Two sources whose names score 0 never reach 60, whatever else they share. A missing name scores more than 0, so a source with no name can reach 60.
- A man and a woman score at most 79, and titles change no other score.
- Among the phone numbers that were read from a field, which are at most three, the order makes no difference to a score.
- The same words, titles, numbers and email are read from a field whether it's composed or decomposed.

These are about what was read from the fields, and the rest of that reading is only tested. So are how much a match adds, and that a pair is stored and offered with its score.

**Cursors**
- A fetch never finds a pair that's merged, kept apart or under the cursor's lowest score. In a transaction it goes by what you see, so it can offer a pair that someone else has settled since your BEGIN.
- A cursor gives its pairs best first, and none twice, whatever changes between fetches. This rests on check 2 under "What's checked as it runs". That no open pair is left out is only tested.

**Exports**
- A page of a whole export picks just the next records, in order of lowest id. It skips and repeats none, and is only short at the end.
- No saved change lowers the mark.
- The server keeps a log of changes. Every new source, changed trust and changed record goes into it, and stays there for every earlier mark.
- From mark 2 on, an export of changes finds just the records that the log points to since your mark, each once and in order. A changed trust points to the merged records with a source from that system.
- A record that it doesn't find has the same sources as at the mark, with the same contents, and the same trusts if it's merged.
- The nightly routine loses no source. If it drops one of your records, each of that record's sources is in one that was found.

These are about which records are picked. It's only tested that NEXT then sends them all, page after page, as they were at the EXPORT. It's also only tested that the log has nothing needless, and that it has a change which was undone in the same commit.

## What's checked as it runs
Neither should ever fail. If one did, nothing would be saved and the connection would end.
1. A separation checks that the record is as its reviewer saw it, or has been separated already.
2. A fetch checks that the store gives it the pairs in order.

## What's only tested
- That a transaction sees the data as it was at BEGIN, and that just the commits with no conflict are accepted. Both are compared with a slow model, on random transactions and on every pairing of a short one with a single join or separation. Reviewers also commit at once.
- That ACCEPT makes just the joins above, against the same model, and while another reviewer accepts the same page. Pages that just fit, and just don't, go through the built server.
- That a commit is saved whole or not at all, and survives crashes, power losses and a failing disk.
- That a cursor gives every open pair, and just one between two records, against a version that scores all pairs. Its speed is tested on thousands of sources with one name, imported in several orders.
- That a whole export is what SHOW gives for every id, that just the changes above are listed, and that the nightly routine gives exactly the new whole export. These are compared with a slow model, from every earlier mark of random histories.
- That an export has no uncommitted decision and no part of a commit, while others write, and that marks survive crashes, power losses and a failing disk. A data folder from before exports is exported too.
- That going back to a version from before exports leaves no copy stale, on random histories. slow/going_back.sh does it with the real build, which the gate doesn't.
- Which sources are compared at import, on many layouts of an address, in several alphabets and on random lists of phone numbers, and that a pair which shares several numbers and an email is found once. A duplicate can still go unoffered, as NOTES.md explains.
- That a data folder from before emails counted opens, and keeps its scores, and what happens to a journal that was cut short.
- Which values are blanks or placeholders, on examples and against a plain version of the list above.
- Normalizing and scoring, the limit on dates, signing in, parsing, replies, and that each request calls the right function.

test/load.py runs the built server. With a million sources it took about 40 s to import them, 5 s to restart and 400 MB of memory. An email on every source adds about a sixth to the import, and a quarter to the restart and the memory.

test/exports.py times exports, and slow/exports.sh runs it at full size. Exporting a million sources took 4 to 10 s, two changes among them under a millisecond, and a page of 100 of the slowest records 8 s. No other reviewer waited much over 0.1 s.

test/accept.py times ACCEPT, and slow/accept.sh runs it at full size. A page whose 100 joins fill a transaction took 0.1 s, and checking a page against 50,000 dropped DIFFERs about 1 s. The slowest page that we could build, with records of 1,000 sources and a million declarations to check for each pair, took about 45 s, and other reviewers were served meanwhile.
