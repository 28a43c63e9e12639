# Notes

## Open questions
- Should a separation also bind transactions that begin after it? Today it doesn't. Say x and y were separated and x was joined to a. Ann then joins a to c while Bob joins c to y. Both commit, and x and y are together again, though neither saw that. Only DIFFER keeps two sources apart for good, and without one a cursor offers a separated pair again.
- Should a DIFFER conflict if its record was separated since BEGIN? Today it doesn't, by rule 8. Ann sees a and b as one record, and sends DIFFER a c. Meanwhile Bob separates them and joins b to c. Both commit, and Ann isn't told.
- Should stored sources be compared again when the matching improves? Today pairs are found only at import, so a pair that an earlier version missed is never offered. Finding those would take a pass over all of the sources.
- Should an equal email count? Today Ann Lee and Ann Jones aren't offered for sharing an email.
- Should the server refuse a data folder whose journal was cut short, as by a bad copy? Today the store takes that for a torn write. It logs a warning and starts without the later commits.

## Rules that must always hold
1. Two records that were declared different never end up together, even through a chain of merges.
2. Every field of a combined record names the source it came from, and has exactly that source's value. A blank or a placeholder never hides a real value that another source of the record has. Apart from that, no other source has a more trusted value, or an equally trusted and more recent one.
3. Separating a record gives back its sources exactly as they were imported, and touches no other record. A source on its own shows just what was imported, placeholders included.
4. Nobody sees my decisions until I commit. Then all of them are saved or none are, and a confirmed commit survives a crash.
5. My commit is refused if another reviewer's decisions contradict mine. It never silently undoes theirs.
6. A cursor gives me the best pairs first, never the same pair twice, and none that's already settled.
7. A committed "different" is for good, and can't be taken back.
8. A "different" binds the two sources that were named. It keeps their whole records apart, but a source that's later separated from them is free again.
9. Trust outranks recency. The date only decides between equally trusted systems.
10. A source is never corrected in place. A correction is imported under a new id, and joined to it.

## Other rules
- A commit's decisions count one by one, in order. So a join that's separated again in the same transaction can still conflict, and ROLLBACK is the way to drop a trial.
- Conflicts err on the safe side. A join conflicts with any separation of a source that it names, even one that left the join's own pair alone. It also conflicts if each of its two records holds a source that's been separated since BEGIN, even if those two came from different records.
- A separation that would be undone by another's join is reported last, after any other conflict, since a later decision may have joined its sources again.
- A write whose connection is lost may still take effect a moment later, once the disk has it.
- Two connections of one reviewer conflict just as two reviewers do.
- A transaction holds decisions that weigh up to 10,000. A DIFFER weighs 1, a JOIN the sources in the smaller record, and a SEPARATE the sources in the record.
- A cursor only moves forward. A pair that appears or reopens behind it, by an import, a separation or a rollback, waits for the next CURSOR.
- Pairs aren't reserved, so two reviewers may be offered the same one.
- A new source is compared only with those whose name sounds the same, whose house number and street agree, or who have a phone number that ends like one of its own, and with at most 32 of each kind. Each phone number is a kind, and so is each of the two ways in which an address may be read. So a duplicate can go unoffered. JOIN accepts any two sources.
- The house number is the first that doesn't follow "flat", "apartment", "unit" or "suite". The street is the first word of three or more characters after it, or in the whole address. So "4/12 Elm St" isn't seen to be at "12 Elm St".
- In a phone field, "or" is a word if no letter touches it, so "5550100or5550199" is two numbers. Every digit counts toward a piece's seven, even in a prefix or an extension, and a filler takes up one of the three places.
- For a score, punctuation other than an apostrophe separates words. So "J.R." is two words and "JR" is one.
- Only the first 16 words of a name or an address are scored, and the email isn't scored at all.
- Placeholders such as "N/A" and 999-999-9999 count as missing for a score. So do some values that are real in a combined record, such as a short phone number.
- In telling a placeholder, accents count, so "Noné" is real. So does every digit of a phone number, in any script, so "+1 999 999 9999" and "999-9999 x12" are real.
- A pair keeps the score that it got at import, even if a later version scores differently.
