# Merge desk
After years of imports, a customer list holds the same people under several spellings. The merge desk is a TCP server on which reviewers clean up such a list. It offers them the likely duplicates, best first, and they merge the pairs that are right and mark those that are wrong. The cleaned list can then be exported. The imported rows are never changed, so a merge can always be undone.

## Cleaning up a list
Build the server, and start it with one reviewer, Ann. It keeps its data in a new folder named data.

    stet build
    REVIEWERS=ann:ann-0123456789abcdef tmp/main --listen 127.0.0.1:7000

In another terminal, connect with `nc 127.0.0.1 7000`, and type the lines that follow each `>`. The other lines are the server's replies.

**1. Import your customers.** Sign in, and say how far you trust each system that they come from, from 0 to 100. Then add that system's rows, which the desk calls *sources*.

    > LOGIN ann-0123456789abcdef
    OK "ann"
    > TRUST billing 90
    OK
    > TRUST shop 40
    OK
    > ADD [{"id":"b1","system":"billing","updated":"2019-03-01","name":"Ann Lee","phone":"212 555 0100"}]
    OK 1
    > ADD [{"id":"b2","system":"billing","updated":"2019-03-01","name":"Mr J Smith","address":"7 Oak Rd"}]
    OK 1
    > ADD [{"id":"b3","system":"billing","updated":"2019-03-01","name":"Robert Fischer","address":"12 Elm Street"}]
    OK 1
    > ADD [{"id":"s1","system":"shop","updated":"2024-06-09","name":"LEE, Ann","phone":"(212) 555-0100"}]
    OK 1
    > ADD [{"id":"s2","system":"shop","updated":"2024-06-09","name":"Mrs J Smith","address":"7 Oak Road"}]
    OK 1
    > ADD [{"id":"s3","system":"shop","updated":"2024-06-09","name":"Bob Fisher","address":"12 elm st.","phone":"312 555 0177"}]
    OK 1

**2. Fetch a page.** Open a cursor, and ask for up to ten pairs. This list has three, which are b1 and s1, b2 and s2, and b3 and s3. Each has a score out of 100.

    > CURSOR
    OK
    > FETCH 10
    OK [{"score":80,"a":{"id":"b1","system":"billing","updated":"2019-03-01","name":"Ann Lee","phone":"212 555 0100"},"b":{"id":"s1","system":"shop","updated":"2024-06-09","name":"LEE, Ann","phone":"(212) 555-0100"}},{"score":79,"a":{"id":"b2","system":"billing","updated":"2019-03-01","name":"Mr J Smith","address":"7 Oak Rd"},"b":{"id":"s2","system":"shop","updated":"2024-06-09","name":"Mrs J Smith","address":"7 Oak Road"}},{"score":76,"a":{"id":"b3","system":"billing","updated":"2019-03-01","name":"Robert Fischer","address":"12 Elm Street"},"b":{"id":"s3","system":"shop","updated":"2024-06-09","name":"Bob Fisher","address":"12 elm st.","phone":"312 555 0177"}}]

**3. Mark the wrong pair.** The Smiths are a husband and wife, so begin a transaction and declare them different. Once that's committed, they can never be merged.

    > BEGIN
    OK
    > DIFFER b2 s2
    OK

**4. Accept the rest, and commit.** ACCEPT merges the other two pairs on the page. Nobody else sees your three decisions until COMMIT saves them.

    > ACCEPT
    OK 2
    > COMMIT
    OK 3

With a longer list, you would now fetch the next page. If another reviewer has contradicted you, COMMIT gives `conflict` and saves nothing. You then still have the page but none of your decisions, so send BEGIN and **your DIFFERs again** before you accept it.

**5. Export the cleaned list.** The six sources now make four *records*. Each field comes from the most trusted system that has it, and names its source. Send NEXT until the list is empty, and keep the number that EXPORT returns, which lets you ask for just the changes next time.

    > EXPORT
    OK 9
    > NEXT 100
    OK [{"sources":["b1","s1"],"name":{"value":"Ann Lee","source":"b1","system":"billing"},"phone":{"value":"212 555 0100","source":"b1","system":"billing"}},{"sources":["b2"],"name":{"value":"Mr J Smith","source":"b2","system":"billing"},"address":{"value":"7 Oak Rd","source":"b2","system":"billing"}},{"sources":["b3","s3"],"name":{"value":"Robert Fischer","source":"b3","system":"billing"},"address":{"value":"12 Elm Street","source":"b3","system":"billing"},"phone":{"value":"312 555 0177","source":"s3","system":"shop"}},{"sources":["s2"],"name":{"value":"Mrs J Smith","source":"s2","system":"shop"},"address":{"value":"7 Oak Road","source":"s2","system":"shop"}}]
    > NEXT 100
    OK []

That's the main job, and the rest of this page is for reference.

## Running the server
`--listen` gives the address, and `--data` can name another folder for the data. REVIEWERS lists `name:token` pairs, with commas between them. Make each token from 16 random bytes. Any reviewer may send any request. Nothing is encrypted, so reach the server from other machines through a tunnel.

Stop the server before you copy, move or replace its data folder. A journal that was cut short, as by a bad copy, still opens with a warning in the log, and the later commits are then lost. But if the server was stopped cleanly it can tell that commits are missing, and won't start until you copy the folder again, or remove its `state.end` to go on without them.

**After you restore a backup, or lose the end of the journal, take a whole export.** Such a folder can't know which marks were given out, so it may accept an old one and leave changes out.

When the server is at its memory limit, writes give `not_saved`, and a large export of changes ends the connection. A whole export still works.

A data folder from before exports opens with all of its data, and if it has any sources, the server moves it to mark 2 as it starts (see [Exports](#exports)). **A version from before exports refuses any folder that's past mark 1,** so keep a backup if you may want to go back. Forcing it to open one drops the marks, as restoring a backup does. If you ever went back before that was refused, take a whole export once.

## Requests
A *source* is one imported row, and never changes. A *record* is one or more sources that have been joined, and the id of any of them names it.

A request is one line of up to 1 MiB. Once it has begun, the whole line has to arrive within 30 seconds, or the connection ends. The reply is one line too: `OK`, perhaps with JSON, or `ERR`, a code and an explanation. A write is answered once it's on disk.

| Request | What it does |
|-|-|
| `LOGIN token` | Signs in. Any other first line closes the connection. |
| `TRUST system 0-100` | Registers a system, or changes how far it's trusted. |
| `SYSTEMS` | Returns each system's trust. |
| `ADD [source, ...]` | Imports up to 100 sources, all or none, and returns how many were new. It's safe to send again. |
| `SOURCE id` | Returns a source as it was imported. |
| `SHOW id` | Returns the combined record. |
| `CURSOR [0-100]` | Starts this connection's cursor at the best pair. The number is the lowest score to offer. |
| `FETCH 1-100` | Returns that many more pairs, or fewer at the end. |
| `BEGIN` | Starts a transaction, which sees the data as it is now, with its own decisions. |
| `JOIN id id` | Merges two records, and returns the combined one. |
| `DIFFER id id` | Declares two sources different, for good. |
| `SEPARATE id` | Breaks a record up, and returns its sources. To take out just one, join the rest again. |
| `ACCEPT` | Joins the pairs on your page, and returns how many joins it made. |
| `COMMIT` | Saves the decisions, and returns how many there were. |
| `ROLLBACK` | Drops them. So does the end of the connection, or 30 minutes of silence. |
| `EXPORT [mark]` | Starts this connection's export in place of any earlier one, and returns a mark. It lists every record, or given a mark other than 0, those that have changed since. |
| `NEXT 1-100` | Returns that many more records, or fewer at the end, and after that none. |

JOIN, DIFFER, SEPARATE and ACCEPT need a transaction, and TRUST, ADD and EXPORT can't be in one.

**Sources** have an `id` and a `system` of 1 to 64 visible ASCII characters, and an `updated` date that's no later than tomorrow. They may have a `name`, `address`, `phone` and `email`, of up to 500 bytes each. Any other field is refused.

**Errors** other than a [conflict](#conflicts) change nothing and leave the transaction open: `unknown_command`, `bad_request`, `no_system`, `no_source`, `id_taken`, `future_date`, `no_cursor`, `no_page`, `no_export`, `no_mark` (higher than the present one), `no_transaction`, `in_transaction`, `different`, `differ_dropped`, `together`, `not_merged`, `too_many_sources` (over 1,000 in a record), `transaction_full`, `busy` and `not_saved`. The connection closes after `not_signed_in` and `too_long`, and after `busy` if the server has no room for it. After `maybe_saved`, or no reply, the transaction is over and the write may or may not have happened.

## Combined records
A combined record takes each field from the most trusted system that has it, then from the latest source, and then from the lowest id. A blank or a placeholder is used only if no source of the record has a real value, and then the same order decides among them. A value is a *placeholder* in just these cases:
- In any field: with case ignored, and punctuation and symbols read as spaces, it has no words, or its words are exactly "n a", "none", "null" or "unknown".
- In the phone field: it has seven or more digits, and they're all the same digit.

This list can't know every filler. Any other value counts as real, even "TBD", "NA" or a short phone number.

## Accepting a page
**Your page** is what this connection's latest successful FETCH returned, in a transaction or not, and may be empty. It stays through ACCEPT, COMMIT and ROLLBACK, and a successful CURSOR clears it.

**ACCEPT** joins those pairs in the order in which they were offered, and doesn't move the cursor. It passes over a pair that's merged or kept apart in your transaction when you send it, or whose sources are together by its turn. Each join that it makes is one decision, in COMMIT's count, in conflicts and in the limit on a transaction.

It makes all of its joins or none. The first that can't be made gives `transaction_full`, `too_many_sources`, `different` or `differ_dropped`. You get `different` if the page's joins would chain together two sources that are declared different, as c1/c2 and c1/c3 would after `DIFFER c2 c3`. Settle one of those pairs by JOIN or DIFFER, and accept again.

**A dropped DIFFER** is one whose COMMIT ended in `conflict` or `maybe_saved`. Until this connection's next successful FETCH or CURSOR, an ACCEPT that would bring its sources together, even through a chain, gives `differ_dropped` and names both. Settle it by sending that DIFFER again, or by your own JOIN. Nothing is declared for you. A DIFFER that you gave up by ROLLBACK holds nothing back.

## Conflicts
A commit conflicts, saves nothing and ends the transaction if, because of a commit since its BEGIN:
- a JOIN would bring together two sources that are declared different, or make too large a record
- a JOIN names a source whose record has been separated
- a JOIN would merge two records that each hold such a source
- a DIFFER names two sources that are now together
- a SEPARATE covers a source that another JOIN has named
- two sources that a SEPARATE left apart would end up together after all
- the sources of a dropped DIFFER, which are apart both in the saved data and in your transaction, would end up together in a record where ACCEPT made a join

The reply says which decision, as in `ERR conflict decision 2: bob declared a and c different`. Decisions that agree don't conflict, so if Ann joins a to b while Bob joins b to c, all three end up together.

## Exports
An export shows the saved data at the moment of its EXPORT, whatever is committed, imported or trusted between NEXTs. Each record is just what SHOW gave then, and they come in order of their lowest source id, compared byte by byte. NEXT works in a transaction, but never shows its decisions. An export ends with its connection, and doesn't disturb a cursor.

A *mark* is a whole number that stands for the saved data at one moment. Marks never go down or expire, and any reviewer can use one any number of times, even after a crash. Exporting saves nothing. Mark 1 is the empty list, so an export from it lists every record.

**A record has changed** if any of these has happened since the mark, even if it was later undone:
- One of its sources was imported.
- A committed JOIN or SEPARATE changed a record that one of its sources was in.
- The system of one of its sources was given a different trust, and the record now has two or more sources.

**The nightly routine** keeps a copy of the list up to date:
1. Send `EXPORT` with last night's mark. On the first night, send no mark, and start from an empty copy.
2. Send `NEXT 100` until the list is empty.
3. Drop each record of yours that shares a source with a listed one, and add those listed.
4. Only then keep the new mark for tomorrow. If anything failed on the way, start again with the old one.

To carry on from the example above, say that b1 and s1 turn out to be two people. Once they're separated, an export from the last mark lists just those two, and they replace your merged record.

    > BEGIN
    OK
    > SEPARATE b1
    OK [{"id":"b1","system":"billing","updated":"2019-03-01","name":"Ann Lee","phone":"212 555 0100"},{"id":"s1","system":"shop","updated":"2024-06-09","name":"LEE, Ann","phone":"(212) 555-0100"}]
    > COMMIT
    OK 1
    > EXPORT 9
    OK 11
    > NEXT 100
    OK [{"sources":["b1"],"name":{"value":"Ann Lee","source":"b1","system":"billing"},"phone":{"value":"212 555 0100","source":"b1","system":"billing"}},{"sources":["s1"],"name":{"value":"LEE, Ann","source":"s1","system":"shop"},"phone":{"value":"(212) 555-0100","source":"s1","system":"shop"}}]
    > NEXT 100
    OK []

After `no_mark`, a restore from a backup or a shortened journal, start over as on the first night.

Other reviewers are served during any export. One of changes takes time by their number, except that after a change of trust it reads every merged record.

## Matching
**Scores** are half for the name, and a quarter each for the address and the phone number. They ignore case, accents, punctuation, word order, and common English nicknames and abbreviations, and allow for initials and typos. Pairs under 60 aren't offered, nor are those that are merged or kept apart. Between two merged records, only the best pair is offered.

**Titles** are ignored too, except to tell a husband from his wife. If one name has Mr and none of Mrs, Ms and Miss, and the other has one of those three and no Mr, the pair scores at most 79, even with an equal email.

**A phone field** may hold several numbers. It's cut at each "/", "," and ";", and at the word "or" in any case. If two or more pieces have seven or more digits each, the first three of those are the source's numbers. Otherwise the whole field is one number. Either way, an extension is dropped and a filler counts as missing. Two phones agree if any number of one agrees with any number of the other.

**An extension** starts at "#" or the word "x", "ext" or "extension", in any case, after any digit, however short the number is. A word is a run of letters, so "fax" has no "x". The extension is the digits that come next, up to a space, a letter, a "#" or a cut. A "#" that comes before a later full number, after a cut or an extension, is only its label, as in "212 555 0100, Work # 312 555 0177".

**A number ends** at the first word, "#", "," or ";" once it has seven digits, counting an extension's and not leading zeros, and the rest of its piece is dropped, or the rest of a field that's one number. Until then, a full number after an extension still counts, as in "2345 x6 312 555 0177".

**An equal email** makes a full match of whichever of the address and the phone scores lower, or of just one if they tie. The name is still half of the score. An email is usable if it isn't a placeholder and, without the spaces around it, has exactly one "@" with something on each side. Two usable emails are equal if they differ only in case and in those spaces, so dots, accents and "+" tags count. Different, missing or unusable emails change nothing.

**Text is compared in Unicode's composed form** (NFC), so it makes no difference whether a field was imported composed or decomposed. It's still stored and shown just as it came.

**Pairs are found at import.** When a new version matches differently, stored sources aren't compared with each other again, and stored pairs keep their scores. A new source is compared with the stored ones by the new rules.

### The limits of matching
A duplicate can go unoffered, and a high score can be wrong, so read each page before you accept it. JOIN takes any two sources, whether or not they were offered.

**Some pairs are never compared.**
- A new source is compared only with those whose name sounds the same, whose house number and street agree, whose email is equal, or who have a phone number that ends like one of its own, and with at most 32 of each kind. Each phone number is a kind, and so is each of the two ways in which an address may be read.
- The house number is the first that doesn't follow "flat", "apartment", "unit" or "suite". The street is the first word of three or more characters after it, or in the whole address. So "4/12 Elm St" isn't seen to be at "12 Elm St".

**Some pairs score too high.**
- A plain "J Smith" can score 100 with both "Mr J Smith" and "Mrs J Smith". Accepting both of those pairs merges all three, unless you've declared the couple different.
- One word may match two of the other source's, and the order of an address's numbers is ignored, so "12 Elm St Apt 4" fully matches "4 Elm St Apt 12".
- A missing name scores more than a quite different one, so a source with no name can reach 60.
- Only the first 16 words of a name or an address are scored, though Mr, Mrs, Ms and Miss count anywhere in a name.

**Some pairs score too low.**
- Some forms of a value don't agree with the usual one. These include "2125550100.0", numbers labeled "Tel 1:", half-width kana, "O´Neil", and "Le" for "Lee".
- "Mr Unknown" counts as a name, and not as a missing one.

**A phone field can't always show where a number ends.**
- A fourth number is ignored.
- Numbers with only a space or "and" between them aren't told apart, nor is a short form such as "212 555 0100 / 0199".
- "212/555-0100, 212/555-0199" loses its area codes.
- In "234567-12" and "234567 extn 12" the extension is read as part of the number, and in "212 555 0100, #1234567" as a second number.
- In "Line 1 # 212-555-0100" the number is taken for an extension, and dropped.
- In "234567 x12 and 312 555 0177" the later number is dropped, since the short one and its extension make up seven digits. After "/" or "," it would count.

## What's proved
The proofs take the store's tables on trust, and hold for data that began empty and was written by this server. They don't cover reading a request, handing it the right data or writing its reply.

- **Saved data.** No saved change alters or removes a source, forgets a DIFFER, puts its two sources in one record, or lowers the mark. Once the server has started, only COMMIT, TRUST and ADD save anything. Each is one change, and succeeds only once the store has confirmed it.
- **Decisions.** A join makes one record of just the two records' sources. A DIFFER binds the two sources that it names, and no others. A separation gives back each source as it was imported and on its own, and touches no other record.
- **ACCEPT** merges only records with a source on the page, and never the sources of a dropped DIFFER. If it succeeds, each pair is together unless it was already kept apart. If it's refused, the transaction is as it was.
- **A commit** that succeeds has made all of its decisions, in order, and has changed records and declarations in no other way. It undoes no join or separation that was committed since its BEGIN, and others' joins don't undo its own separations.
- **A combined record** is built from all of the record's sources and no others. Each field has the value of the source that it names, and no other source beats that one. A blank or a placeholder never hides a real value.
- **Scores.** An email never lowers a score, a man and a woman score at most 79, and two names that score 0 never reach 60. The order of the numbers that were read from a phone field makes no difference, and nor does composed or decomposed text.
- **A cursor** gives its pairs best first and none twice. It gives none that's under its lowest score, or that's merged or kept apart in the data that you see.
- **Exports.** A whole export picks each next record in order, and skips and repeats none. Every new source, changed trust and changed record is logged, and from mark 2 on, an export of changes picks just the records that the log points to. Any other record still has the sources that it had at the mark, and if it's merged, the same trusts. The nightly routine loses no source.

The proofs about commits and cursors rest on two checks that are made as the server runs. A separation checks that the record is as its reviewer saw it, or has been separated already, and a fetch checks that the store gives it the pairs in order. If either failed, nothing would be saved and the connection would end.

## What's only tested
Everything else is only tested. These are the main parts:
- **Transactions.** That one sees the data as it was at BEGIN and is committed to a later version of it, which the proofs about commits assume. That just the commits with no conflict are accepted, and the limit on their size. A slow model checks the conflicts, and reviewers also commit at once.
- **ACCEPT.** That the page is the latest FETCH's, when it's refused, the order of its joins, and that each is kept for COMMIT to save and to check against dropped DIFFERs.
- **Saving.** That a commit is saved whole or not at all, and that commits and marks survive crashes, power losses and a failing disk. That older folders open, with no change but their mark, and that going back a version leaves no copy stale.
- **Matching.** How words, titles, phone numbers, emails and placeholders are read, how much a match adds, and which sources are compared. That a cursor leaves out no open pair that was stored.
- **Exports.** That NEXT sends every picked record as it was at the EXPORT, that a change which was undone is still listed, and that nothing needless is.
- **The protocol.** Signing in, parsing and replies. The examples on this page are run as they're shown.

## Speed
The scripts in test/ run the built server on the largest requests, and those in slow/ do so at full size.

| Job | It took about |
|-|-|
| Importing a million sources | 40 s, and 400 MB of memory |
| Restarting with them | 5 s |
| Exporting them | 4 to 10 s |
| Exporting two changes among them | under 1 ms |
| A NEXT of 100 of the slowest records | 8 s |
| Accepting a page whose 100 joins fill a transaction | 0.1 s |
| Checking a page against 50,000 dropped DIFFERs | 1 s |
| Accepting the slowest page that we could build, with a million declarations to check for each pair | 45 s |

An email on every source adds about a sixth to the import, and a quarter to the restart and the memory. Other reviewers are served during a long export or ACCEPT.
