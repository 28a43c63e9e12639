# Reviews

## 2027-01-06, at cd68a97
One small bug, in scoring. None was found in ACCEPT, commits, exports or the saved data.

### What was tried
All of it went through the built server, over TCP.
- 722 random histories of three reviewers, with crashes and restarts, against a separate model. Every FETCH, ACCEPT, decision, conflict, combined record and nightly export agreed.
- Strangers, malformed JSON and dates, odd ids, 20,000 sources of random Unicode, a line of 1 MiB, a COMMIT cut short, and a page that just fits a transaction or just doesn't.
- About 80 pairs of odd names, addresses and phone fields.
- 15 kills while six connections wrote, a disk that refused writes and recovered, a second server on one folder, a folder reached through a link or replaced in use, and a journal that was cut, altered or removed.
- Nine connections accepting the same 300,000 sources at once (27 s), beside an open export, and 20,000 copies of one customer (17 s at worst).

### Bug: an extension isn't dropped after a short number or a filler of zeros
On a new server, after `TRUST shop 40`:

    ADD [{"id":"a","system":"shop","updated":"2024-06-09","name":"Ann Lee","phone":"234567 ext 12"}]
    ADD [{"id":"b","system":"shop","updated":"2024-06-09","name":"Ann Lee","phone":"01865 234567"}]
    CURSOR
    FETCH 100

The pair should be offered at 60, as it is when a's phone is "234567". README.md says that an extension is dropped "either way", and NOTES.md that a short number counts as missing. (NOTES.md also counts an extension's digits toward a piece's seven, but that rule is for cutting a field into several numbers.) The program gives `OK []`, so the duplicate is never offered.

These pairs of Ann Lees should score 60 too:

| a's phone | b's phone | What the program did |
|-|-|-|
| 234567 x12 | 234567 x15 | didn't offer them |
| 234567 x12 | 23456712 | offered them at 80 |
| 000-000-0000 x1234567 | 212 123 4567 | offered them at 80 |

### For the owner to decide
Each of these was seen. They follow README.md and NOTES.md, but could hurt a user. The worst come first.
1. **Should ACCEPT remember a DIFFER that a conflict dropped?** Ann sends `DIFFER b1 b2` and `ACCEPT`, and her COMMIT conflicts over another pair. She sends `BEGIN`, `ACCEPT` and `COMMIT`, and b1 and b2 are merged. README.md warns of this, but no reply does.
2. **Should ACCEPT pass over a pair that was separated after the FETCH?** Ann's COMMIT conflicts because Bob has separated b1 from b2. The same three requests then join them again, and Bob isn't told.
3. **Should ACCEPT join a record that has grown since the FETCH?** Ann fetches c1/c2, and Bob commits a join of c2 to z, who has another name. Her `BEGIN` and `ACCEPT` put all three together. JOIN would show her z, but ACCEPT only says `OK 1`.
4. **Should a refused ACCEPT name its pair?** With 1,001 copies of one customer, a page gives `too_many_sources` and names no source. Its other pairs aren't joined, and a new cursor's page is refused too. Likewise `different` names the declaration, and not the page's pair that has to be settled (see the open question in NOTES.md).
5. **Should these score 100, now that pages are accepted in bulk?** With all else equal, "Mr J Smith" and "Mrs J Smith" do, as do "12 Elm St Apt 4" and "4 Elm St Apt 12". So do two John Does at different addresses, who share just the fillers "+1 999 999 9999" and "none@none.com".
6. **Should a label's digit be part of a phone number?** An Ann Lee with "Tel 1: 212 555 0100, Tel 2: 312 555 0177" isn't offered with one who has "Tel 1: 312 555 0177". With the first one's numbers swapped, they score 80.
7. **Should stray characters in a name be ignored?** With no other fields, "Sean O´Neil" isn't offered with "Sean O'Neil", nor "Ann Lee" with a copy that has a byte order mark or a zero-width space.
8. **Should "4/12 Ash St" be compared with "12 Ash St"?** Robert Fischer at the first isn't offered with R Fischer at the second.

The gaps that the owner has already accepted behave as README.md says:
- A journal that's cut short after a crash loses its later commits, and a folder that's replaced in use loses a confirmed write.
- A restored backup can accept an old mark, and leave changes out.
- Fillers that aren't on the list, such as "TBD", hide real values.
- Two phone numbers with only a space or "and" between them can hide a duplicate.
