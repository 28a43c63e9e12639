# Notes

## Open questions
- Should ACCEPT merge a husband and wife through a name with no title? "J Smith" scores 100 with both "Mr J Smith" and "Mrs J Smith", so a page with those two pairs makes one customer of the three. Today it does, since the rule for titles only caps a pair's own score.
- Should a full number count after a short one whose extension makes up seven digits, as in "234567 x12 and 312 555 0177"? Such a number has always been dropped, and whatever was dropped is to stay so. Today it only counts if it's a piece of its own, as after "/" or ",".

## Rules that must always hold
1. Two records that were declared different never end up together, even through a chain of merges.
2. Every field of a combined record names the source it came from, and has exactly that source's value. A blank or a placeholder never hides a real value that another source of the record has. Apart from that, no other source has a more trusted value, or an equally trusted and more recent one.
3. Separating a record gives back its sources exactly as they were imported, and touches no other record. A source on its own shows just what was imported, placeholders included.
4. Nobody sees my decisions until I commit. Then all of them are saved or none are, and a confirmed commit survives a crash.
5. My commit is refused if another reviewer's decisions contradict mine. It never silently undoes theirs.
6. A cursor gives me the best pairs first, never the same pair twice, and none that's already settled.
7. A committed "different" is for good, and can't be taken back.
8. A "different" binds the two sources that were named. It keeps their whole records apart, but a source that's later separated from them is free again.
9. Trust outranks recency. The date only decides between equally trusted systems.
10. A source is never corrected in place. A correction is imported under a new id, and joined to it.
11. Among a field's first three phone numbers, the place of the one that agrees makes no difference to the score.
12. An email never lowers a pair's score.
13. A pair is offered once, however many numbers and emails its sources share.
14. A whole export has every source in exactly one record, as saved at one moment.
15. Unless I restore a backup or lose part of the journal, a whole export, updated from a mark that's accepted, is exactly the whole export at the new mark.
16. No export shows a decision that isn't committed, or only part of a commit.
17. Marks never go down and don't expire, even after a crash. Exporting saves nothing.
18. ACCEPT changes only records that hold a source on my page.
19. A refused ACCEPT leaves my transaction just as it was.
20. While I keep my page, ACCEPT never brings together two sources whose DIFFER was lost in a failed commit.
21. Whether text is composed or decomposed never changes which pairs are offered, or their scores.

## Other rules
- A commit's decisions count one by one, in order. So a join that's separated again in the same transaction can still conflict, and ROLLBACK is the way to drop a trial.
- Conflicts err on the safe side. A join conflicts with any separation of a source that it names, even one that left the join's own pair alone. It also conflicts if each of its two records holds a source that's been separated since BEGIN, even if those two came from different records. A retry gets through.
- A separation doesn't bind transactions that begin after it. Two later joins may reunite its sources though neither reviewer saw that, and a cursor offers a separated pair again. Only DIFFER keeps two sources apart for good.
- A DIFFER doesn't conflict because its record was separated since BEGIN. It binds the two sources that it names.
- A separation that would be undone by another's join is reported after any conflict of a single decision, since a later decision may have joined its sources again.
- A write whose connection is lost may still take effect a moment later, once the disk has it.
- Two connections of one reviewer conflict just as two reviewers do.
- A transaction holds decisions that weigh up to 10,000. A DIFFER weighs 1, a JOIN the sources in the smaller record, and a SEPARATE the sources in the record.
- A cursor only moves forward. A pair that appears or reopens behind it, by an import, a separation or a rollback, waits for the next CURSOR.
- Pairs aren't reserved, so two reviewers may be offered the same one.
- ACCEPT doesn't pass over a pair that's only kept apart by an earlier join of the same page. It's refused whole, so that the page's order never decides who a source is.
- For ACCEPT, a pair is settled if its sources are together or kept apart as my transaction sees them. What others have committed since my BEGIN only counts at COMMIT.
- A separation doesn't settle a pair, even if it's my own. ACCEPT joins it again if it's on my page.
- ACCEPT joins the records that a pair's sources are in by then, even if those have grown since the FETCH.
- A refused ACCEPT gives the reply that JOIN would, or else `differ_dropped`, for the first pair that can't be joined. For one pair, `transaction_full` comes before `different`, and that before `too_many_sources`.
- Dropped DIFFERs add up over failed commits, and a refusal names the earliest of those that its pair would merge. Settling one only counts while its sources are together or kept apart, so after a ROLLBACK or a SEPARATE it holds ACCEPT back again.
- A conflict over a dropped DIFFER is only reported if there's no other, and names ACCEPT's last join in that record.
- A new source is compared only with those whose name sounds the same, whose house number and street agree, whose email is equal, or who have a phone number that ends like one of its own, and with at most 32 of each kind. Each phone number is a kind, and so is each of the two ways in which an address may be read. So a duplicate can go unoffered. JOIN accepts any two sources.
- The house number is the first that doesn't follow "flat", "apartment", "unit" or "suite". The street is the first word of three or more characters after it, or in the whole address. So "4/12 Elm St" isn't seen to be at "12 Elm St".
- In a phone field, "or" is a word if no letter touches it, so "5550100or5550199" is two numbers. Every digit counts toward a piece's seven, even in a prefix or an extension, and a filler or such an extension takes up one of the three places.
- For a score, punctuation other than an apostrophe separates words. So "J.R." is two words and "JR" is one.
- Only the first 16 words of a name or an address are scored, but Mr, Mrs, Ms and Miss count anywhere in a name.
- In an email, case is ignored letter by letter in any alphabet, so "É" is "é" but "ß" isn't "ss". Any white space around it is dropped, including tabs and no-break spaces.
- Placeholders such as "N/A" and 999-999-9999 count as missing for a score. So do some values that are real in a combined record, such as a short phone number.
- In telling a placeholder, accents count, so "Noné" is real. So does every digit of a phone number, in any script, so "+1 999 999 9999" and "999-9999 x12" are real.
- Stored sources aren't compared with each other again when the matching changes, and a stored pair keeps its score. A new source is compared with them by the new rules.
- A journal that was cut short still opens, with a warning, and without its later commits. After a clean stop, `state.end` has to be removed first.
- For an export too, a commit's decisions count one by one, against the saved data at COMMIT. So a record that's separated and joined again in one transaction is listed, and a join or a separation that another reviewer had committed first doesn't count a second time.
- The first mark is 1. While the server runs, the mark only rises, by one or more, with a new source, a join or a separation that changes a record, or a different trust for a known system.
- If a folder from before exports opens, but its move to mark 2 can't be saved, the server logs that and starts anyway. Until the mark rises, each nightly export then lists every record.
- A mark is written in digits alone. Any number up to the present mark is accepted, even one that was never given out, and any higher one gives `no_mark`, however long it is.
- A refused EXPORT or NEXT leaves the connection's export where it was. A malformed EXPORT gives `bad_request` even in a transaction, and `in_transaction` comes before `no_mark`.
