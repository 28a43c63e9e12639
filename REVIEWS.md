# Reviews

## 2027-01-06, at cd68a97
One small bug, in scoring. None was found in ACCEPT, commits, exports or the saved data.

### What was tried
All of it went through the built server, over TCP.
- 722 random histories of three reviewers, with crashes and restarts, against a separate model. Every FETCH, ACCEPT, decision, conflict, combined record and nightly export agreed.
- Strangers, malformed JSON and dates, odd ids, 20,000 sources of random Unicode, a line of 1 MiB, a COMMIT cut short, and a page that just fits a transaction or just doesn't.
- About 80 pairs of odd names, addresses and phone fields.
- 15 kills while six connections wrote, a disk that refused writes and recovered, a second server on one folder, a folder reached through a link or replaced in use, and a journal that was cut, altered or removed.
- Nine connections accepting the same 300,000 sources at once (27 s), beside an open export, and 20,000 copies of one customer (17 s at worst).

### Bug: an extension isn't dropped after a short number or a filler of zeros
On a new server, after `TRUST shop 40`:

    ADD [{"id":"a","system":"shop","updated":"2024-06-09","name":"Ann Lee","phone":"234567 ext 12"}]
    ADD [{"id":"b","system":"shop","updated":"2024-06-09","name":"Ann Lee","phone":"01865 234567"}]
    CURSOR
    FETCH 100

The pair should be offered at 60, as it is when a's phone is "234567". README.md says that an extension is dropped "either way", and NOTES.md that a short number counts as missing. (NOTES.md also counts an extension's digits toward a piece's seven, but that rule is for cutting a field into several numbers.) The program gives `OK []`, so the duplicate is never offered.

These pairs of Ann Lees should score 60 too:

| a's phone | b's phone | What the program did |
|-|-|-|
| 234567 x12 | 234567 x15 | didn't offer them |
| 234567 x12 | 23456712 | offered them at 80 |
| 000-000-0000 x1234567 | 212 123 4567 | offered them at 80 |

### For the owner to decide
Each of these was seen. They follow README.md and NOTES.md, but could hurt a user. The worst come first.
1. **Should ACCEPT remember a DIFFER that a conflict dropped?** Ann sends `DIFFER b1 b2` and `ACCEPT`, and her COMMIT conflicts over another pair. She sends `BEGIN`, `ACCEPT` and `COMMIT`, and b1 and b2 are merged. README.md warns of this, but no reply does.
2. **Should ACCEPT pass over a pair that was separated after the FETCH?** Ann's COMMIT conflicts because Bob has separated b1 from b2. The same three requests then join them again, and Bob isn't told.
3. **Should ACCEPT join a record that has grown since the FETCH?** Ann fetches c1/c2, and Bob commits a join of c2 to z, who has another name. Her `BEGIN` and `ACCEPT` put all three together. JOIN would show her z, but ACCEPT only says `OK 1`.
4. **Should a refused ACCEPT name its pair?** With 1,001 copies of one customer, a page gives `too_many_sources` and names no source. Its other pairs aren't joined, and a new cursor's page is refused too. Likewise `different` names the declaration, and not the page's pair that has to be settled (see the open question in NOTES.md).
5. **Should these score 100, now that pages are accepted in bulk?** With all else equal, "Mr J Smith" and "Mrs J Smith" do, as do "12 Elm St Apt 4" and "4 Elm St Apt 12". So do two John Does at different addresses, who share just the fillers "+1 999 999 9999" and "none@none.com".
6. **Should a label's digit be part of a phone number?** An Ann Lee with "Tel 1: 212 555 0100, Tel 2: 312 555 0177" isn't offered with one who has "Tel 1: 312 555 0177". With the first one's numbers swapped, they score 80.
7. **Should stray characters in a name be ignored?** With no other fields, "Sean O´Neil" isn't offered with "Sean O'Neil", nor "Ann Lee" with a copy that has a byte order mark or a zero-width space.
8. **Should "4/12 Ash St" be compared with "12 Ash St"?** Robert Fischer at the first isn't offered with R Fischer at the second.

The gaps that the owner has already accepted behave as README.md says:
- A journal that's cut short after a crash loses its later commits, and a folder that's replaced in use loses a confirmed write.
- A restored backup can accept an old mark, and leave changes out.
- Fillers that aren't on the list, such as "TBD", hide real values.
- Two phone numbers with only a space or "and" between them can hide a duplicate.

## 2027-01-06, second review, at bad606e
Two narrow bugs: one in exports after going back to an earlier version, and a small one in scoring. The code is the same as in the review above, so its bug is still open.

### What was tried
All of it went through the built server, over TCP, and was chosen from what the review above left out.
- One folder of 180,000 sources, with joins and declarations, passed from the build of 58d99f8 to that of c3a9d17 and then to this one. Going back to c3a9d17 after each of five kinds of write, and after none.
- Nine kills and SIGTERMs under three writers, most of them while the journal was being rewritten, at up to 800 MB. No confirmed commit was lost, or missing from the next export of changes. An export and a transaction also stayed right across a rewrite.
- A server filled to its memory limit, and restarted under that limit.
- Up to 30,000 requests sent without waiting for replies, a client that stops reading, one that stops in the middle of a line, and 900 silent strangers.
- Line breaks in refused JSON, none of which split a reply. Control characters, and dates from the year 0 to tomorrow, which read back exactly after a crash.
- 4,685 pairs of a letter and its other case, or its form with the accent apart or removed. About 100 more pairs of names, addresses, phones and emails.
- 88,000 sources with common names and 48,154 known duplicates. All but 161 were offered (question 4). Accepting every page down to 90 merged no strangers, and left no such pair open.

### Bug 1: after going back a version and forward again, the nightly export misses changes
1. Run the build of c3a9d17, from before exports, on a new folder. Send `TRUST shop 40`, add the sources a, b and c, and stop it.
2. Run this build on that folder. Send `TRUST crm 70`, and take a whole export, which gives mark 1. Stop it.
3. Run the earlier build again. Add d, commit `JOIN a b`, and stop it.
4. Run this build, and send `EXPORT 1` and `NEXT 100`.

The export should list a+b and d, by rule 15 in NOTES.md, or else step 3 or the mark should be refused. README.md says that an earlier version refuses a folder "once this version has changed its records or trusts", and its reasons to start over don't include this one.

The earlier build opens the folder, and step 4 gives `OK 1` and `OK []`. A whole export, also at mark 1, lists a+b, c and d. So the owner's copy lacks d and the merge, with no warning. The same happens if step 2 only exports, or commits a DIFFER. After an ADD, a JOIN or a new trust for shop, the earlier build does refuse the folder.

### Bug 2: a Korean or Japanese name doesn't match itself in Unicode's other form
On a new server, after `TRUST shop 40`:

    ADD [{"id":"a","system":"shop","updated":"2024-06-09","name":"김민수","address":"7 Oak Rd","phone":"212 555 0100","email":"kim@example.com"}]
    ADD [{"id":"b","system":"shop","updated":"2024-06-09","name":"\u1100\u1175\u11b7\u1106\u1175\u11ab\u1109\u116e","address":"7 Oak Rd","phone":"212 555 0100","email":"kim@example.com"}]
    CURSOR
    FETCH 100

The two names are the same text, composed (NFC) and decomposed (NFD), and every other field is equal. The pair should be offered at 100, as the two forms of "José Núñez" are. The program offers nothing. Nor does it offer the two forms of "ゴトウ ジロウ".

### For the owner to decide
Each of these was seen. The worst come first.
1. **Should one word match two words of the other source?** With all else equal, "1-1-2 Ginza" and "1-2-2 Ginza" score 100. "12 Elm St Apt 4" scores 97 with "12 Elm St Apt 12", but 85 with "Apt 11". "Robert Roberts" and "Mrs Roberts" score 97. Such pairs land on the pages that are accepted in bulk.
2. **Should a server that's out of memory say so?** With a limit of 200 MB and 276,700 sources, ADD and COMMIT gave `not_saved` and "try again later". An `EXPORT 1` that covered all of them reset the connection with no reply, on each of 21 tries. Only the log says why. A whole export still worked, and nothing saved was lost.
3. **Should a placeholder count as missing if it has a title, or comes twice?** At Ann Lee's address and phone, "Unknown" and "null" are offered with her at 60, but "Mr Unknown" and "null null" aren't. Two sources with nothing but the name "null null" are offered at 60.
4. **Should a typo be allowed in a word of three letters?** All 161 of the missed duplicates had "Le" for "Lee", the same first name and phone, and no address.
5. **Should these forms of one value agree?** Two Ann Lees aren't offered if their phones are "2125550100.0", as a spreadsheet may write it, and "212 555 0100", or "+44 (020) 7946 0958" and "+44 20 7946 0958". With all else equal, the half-width "ﾔﾏﾀﾞ ﾀﾛｳ" isn't offered with "ヤマダ タロウ".
6. **Should README.md say that a line has to arrive within 30 s?** A longer pause in the middle of one ends the connection and its transaction, with no reply. README.md only gives the 30 minutes of silence.
