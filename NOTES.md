# Notes

## Rules that must always hold
1. A committed "different" is for good. It binds the two sources that were named, so their records never end up together, even through a chain of merges. A source that's later separated from them is free again.
2. Every field of a combined record names the source it came from, and has exactly that source's value. A blank or a placeholder never hides a real value that another source of the record has. Apart from that, the most trusted value wins, and the date only decides between equally trusted systems.
3. A source is never changed. A correction is imported under a new id, and joined to it.
4. Separating a record gives back its sources exactly as they were imported, and touches no other record. A source on its own shows just what was imported, placeholders included.
5. Nobody sees my decisions until I commit, not even in an export. Then all of them are saved and seen or none are, and a confirmed commit survives a crash.
6. My commit is refused if another reviewer's decisions contradict mine. It never silently undoes theirs.
7. A cursor gives me the best pairs first, and none that's already settled. It never gives a pair twice, however many numbers and emails its sources share.
8. An email never lowers a pair's score, and among a field's first three phone numbers, the place of the one that agrees makes no difference to it.
9. Whether text is composed or decomposed never changes which pairs are offered, or their scores.
10. ACCEPT changes only records that hold a source on my page, and if it's refused, my transaction is just as it was.
11. While I keep my page, ACCEPT never brings together the sources of a DIFFER that a failed commit dropped.
12. A whole export has every source in exactly one record, as saved at one moment. Updated from a mark that's accepted, it's exactly the whole export at the new mark, unless I restore a backup or lose part of the journal.
13. Marks never go down and don't expire, even after a crash. Exporting saves nothing.

## Other rules

### Transactions
- A transaction holds decisions that weigh up to 10,000. A DIFFER weighs 1, a JOIN the sources in the smaller record, and a SEPARATE the sources in the record.
- A commit's decisions count one by one, in order, against the saved data at COMMIT. So a join that's separated again in the same transaction can still conflict, and is listed by an export of changes. ROLLBACK is the way to drop a trial. A join or a separation that another reviewer had committed first isn't a second change.
- Conflicts err on the safe side. A join conflicts even if the separation left its own pair alone, or if the two separated sources came from different records. A retry gets through.
- A conflict of a single decision is reported first. Next comes a separation that another's join would undo, and last a dropped DIFFER, whose conflict names ACCEPT's last join in that record.
- Two connections of one reviewer conflict just as two reviewers do.
- A separation settles nothing, even if it's my own. A cursor offers the pair again, ACCEPT joins it if it's on my page, and two later joins may reunite its sources though neither reviewer saw that. Only DIFFER keeps two sources apart for good.
- A write whose connection is lost may still take effect a moment later, once the disk has it.

### Cursors and pages
- A cursor only moves forward. A pair that appears or reopens behind it, by an import, a separation or a rollback, waits for the next CURSOR.
- Pairs aren't reserved, so two reviewers may be offered the same one.
- ACCEPT joins the records that a pair's sources are in by then, even if those have grown since the FETCH.
- A refused ACCEPT gives the reply that JOIN would, or else `differ_dropped`. For one pair, `transaction_full` comes before `different`, and that before `too_many_sources`.
- Dropped DIFFERs add up over failed commits, and a refusal names the earliest of those that its pair would merge. Settling one only counts while its sources are together or kept apart, so after a ROLLBACK or a SEPARATE it holds ACCEPT back again.

### Reading a field
- For a score, punctuation other than an apostrophe separates words. So "J.R." is two words and "JR" is one.
- In a phone field, "or" is a word if no letter touches it, so "5550100or5550199" is two numbers. Every digit counts toward a piece's seven, even in a prefix or an extension, and a filler or such an extension takes up one of the three places.
- In an email, case is ignored letter by letter in any alphabet, so "É" is "é" but "ß" isn't "ss". Any white space around it is dropped, including tabs and no-break spaces.
- In a combined record, accents count in telling a placeholder, so "Noné" is real. So does every digit of a phone number, in any script, so "+1 999 999 9999" and "999-9999 x12" are real.
- A score reads a field in its own way. It takes "N/A" and 999-999-9999 as missing, and also "Noné" and a short phone number. But "N'A" is one word to it, so that counts as a name, though it's a placeholder in a combined record.

### Marks and exports
- While the server runs, the mark only rises, by one or more, with a new source, a join or a separation that changes a record, or a different trust for a known system.
- If a folder from before exports opens, but its move to mark 2 can't be saved, the server logs that and starts anyway. Until the mark rises, each nightly export then lists every record.
- A mark is written in digits alone. Any number up to the present mark is accepted, even one that was never given out, and any higher one gives `no_mark`, however long it is.
- A malformed EXPORT gives `bad_request` even in a transaction, and `in_transaction` comes before `no_mark`.
