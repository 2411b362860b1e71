# Notes
README.md says who does what, and has the known limits.

## Open questions
None.

## Rules that always hold
1. A word is new only in the first week that uses it, however many phrases contain it.
2. A waiting phrase is called free from a week only if all its words have been introduced by then.
3. Only a department's heads add, reword or delete its phrases. A phrase moves only when one of them moves it, or has an agreement to that move that still counts.
4. A taught week never changes, even by a proposal or a merge. No phrase enters it or leaves it, its phrases and their words stay as they were, and it stays taught. Weeks are taught in order, so nothing can alter which words it introduced.
5. Only the tutor links phrases to words, edits the vocabulary, changes the course's settings and marks a week as taught. An admin may stand in for the tutor, and only an admin changes the departments and their heads.
6. No move takes the week that the phrase goes to over the limit, or further over it. To do that to a week is to *overfill* it.
7. No week is marked as taught while it has more new words than the limit.
8. A phrase is in a week only once it has been linked to its words, so no week's count leaves a phrase out.
9. Nothing that a phrase depends on disappears: its department, its words and its week.
10. Nobody's move has an effect on other weeks that they weren't shown. In any window, the button that makes a move comes after all its effects, and never covers one.
11. A change of links overfills a week only if the tutor was shown just that, and agreed.
12. Saving links never silently drops a meaning that the tutor typed.
13. A proposal's moves are made all together or not at all, with just the changes of words that each department agreed to, and overfill no week.
14. An open proposal can't be edited, reserves no room, changes no count and blocks nothing. A closed one never reopens.
15. A merge is made whole or not at all. After it, the two are one word, which is new in one week at most. It moves no phrase, and changes no phrase's wording and no link to any other word.
16. A course that an older build saved opens with the same links and counts, and a phrase with ё keeps its words when its form is saved untouched.

## Other rules

### Departments
- A person heads at most one department, and a department may have several heads.
- A phrase is its department's, and not its author's, so a deputy or a successor can move it. The tutor and the admins can't move it or agree for it, unless they head that department too.
- Renaming a department renames it in taught weeks too.

### Weeks and moves
- A new course has eight weeks and a limit of ten. It can have up to 104 weeks and a limit of up to 100.
- Dates are only labels. A week whose date has passed stays open until the tutor marks it.
- The count takes all staff to attend every week. When two departments bring a word in the same week, both are credited with it, and it's drawn in the color of the older phrase.
- A postponement may overfill another week, and so may lowering the limit, which needs no warning. Such a week is flagged.
- In the move dialog, a choice that would overfill other weeks names them on its button, or counts them if there are over three, beside any words that it adds, and is never called free. "No room" comes first. A placed phrase's dialog opens on the first later week that has room and overfills nothing, or else with nothing chosen.
- A move is refused for a week that's missing or taught before it's refused for having no links. A proposal's move is refused for having no links first.
- The tutor is asked to confirm marking a week, which is refused if its phrases, their words or the limit have changed since their screen showed them.
- A taught week keeps the limit that it was taught under. A week with no phrases can be marked too, as for a holiday.
- Once every week is taught, a waiting phrase whose words have all been met is "Free once a week is added".

### Phrases
- A phrase's Russian has to have Cyrillic in it, and can't be given a separate ´ (U+00B4). One that was saved with that sign keeps it until its Russian is changed. Invisible characters, such as soft hyphens, are ignored, and a non-breaking hyphen counts as a plain one.
- A department can't have the same phrase twice, though two departments may each have it. A question mark or a sign such as € or % makes it another phrase. Other punctuation doesn't, and nor does е for ё.
- A phrase has to be waiting before it's deleted, or its Russian words are changed, as from е to ё. Changing them sends it back to the tutor. Its meaning, note, case and punctuation can be changed until it's taught.

### Words and links
- Spellings that differ only in case, in stress marks, in ё and е, or in spaces at their ends are one word. To keep two such words apart, add a hint, as in "замок (дверной)". A hint is in round brackets, and isn't blank.
- A spelling that's added or corrected can have only Russian letters, stress marks, digits and a keyboard's punctuation, so a Latin ë or a Greek ό is refused. It has to begin with a letter or a digit, and end with one, stressed or not, or with a hint. A word that was saved otherwise can still be linked to, given another meaning, corrected or merged.
- The tutor's form has a row for each of a phrase's forms, and those that differ in е and ё get one each. Names and numbers may be left uncounted, but at least one word has to be linked. A word that's only partly in Cyrillic, such as SPA-центр, has to be retyped or cleared.
- In a reworded phrase, each form begins with the word that it was last linked to in that phrase, even if it was left out or uncounted in between. If that word has been merged away, it begins with the kept one, and if it has been deleted, as any other form would. These are only suggestions: the phrase stays unlinked until the tutor saves, and doesn't stop a word from being deleted.
- Otherwise a form begins with the word that it's linked to in another phrase, or else the one for its spelling with the other of е and ё. So всё may begin as the word все.
- Once a meaning is typed in a row, its word stops following what other phrases' links suggest. If the tutor then chooses a word from the vocabulary, that word's own meaning stands.
- A word that the tutor saves as new may already have a meaning, from a row above or in the vocabulary, even one that their screen shows by then. The same meaning, apart from spaces at its ends, or a blank one, makes one word. Any other is refused, one row at a time, and nothing is saved. If it's the vocabulary's, the row says what that is, and they can add a hint, or save again to take the word as it is.
- The warning that links would overfill weeks has each week's counts. Cancelling keeps what the tutor typed. If the weeks or counts have changed when they go ahead, they're asked again, even if no week would be overfilled any more.
- Every search ignores spaces at the ends of what's typed, and takes several in a row as one, both there and in what it searches.

### Merging
- On Words, the tutor picks two different words, each by how its spelling begins or by its meaning, and chooses which to keep. Neither is chosen for them. Correcting a spelling to one that's in the vocabulary is refused, with a message that the two can be merged.
- Before confirming, the tutor is shown each phrase that's linked to the other word, with its department and week, and each week whose count would change, before and after, or else that none would. They're told that there's no undo. If either word or anything else that was shown has changed, and only then, the merge is refused with the reason, and shown afresh.
- The other word's forms are then linked to the kept one, which has its own spelling and meaning, and is suggested for them. The other leaves the vocabulary.

### Proposals
- A proposal may have a reason of up to 300 characters. Each of its moves takes a different linked phrase, of any department, to another week or to the waiting list.
- A draft shows each word whose first week its moves change together, and those weeks' counts before and after. Sending or agreeing from a screen that shows other changes of words is refused.
- Nobody can send or agree to a proposal while it would overfill a week. One that has stopped fitting says where, and stays open.
- Any one of a department's heads can agree for it, and a second can't while the first's agreement counts. Sending counts for the sender's department.
- An agreement counts only while the same words would change between the same weeks as that head was shown, whatever the weeks' counts and the limit are. New links can change those words, and so can a merge, even if the kept word only takes the other's place. The department is then asked again. If the changes go back, the agreement counts again, unless the department has agreed to others since. It ends for good if that head stops heading the department.
- Its sender may withdraw it, whatever their role is by then. A head of any of its departments may decline it, even after agreeing.
- It closes by itself only when one of its phrases is moved, even by another proposal, or is deleted, or has its Russian changed, if only in case or punctuation, or when a week that it names, to or from, is taught or removed.
- "Make room" is offered to heads and the tutor on an overfilled week, and in the move dialog once a week with "No room" is chosen. It lists each phrase in that week whose move, along with any wanted move, would overfill no week and leave that one within the limit. Each comes once, with the earliest week that works, or else the waiting list. The viewer's department comes first, and then older phrases. A draft is offered even if there's none.
- Proposals lists the open ones, newest first, and then the closed ones, latest to close first. A head's link counts the open ones that their department has still to agree to, whether or not they fit.
- Recent moves names, for each of a proposal's moves, the head who agreed for its department. It has the last six moves, and the rest of any proposal that those are part of.
