# Notes

## Open questions
None.

## Who may see and do what
| Who | May |
|-|-|
| A visitor | Sign in, or ask for a new password. Nobody joins without an invitation |
| A member of staff | Read the whole course and the proposals, print a week and practice it |
| A department head | Also add, reword, place, postpone and delete their department's phrases, send proposals, and agree to or decline those that would move its phrases |
| The tutor | Also link phrases to words, correct the vocabulary, merge two words, set the limit and the calendar, mark weeks as taught, and send proposals |
| An admin | Do what the tutor does, invite people, give roles, add departments and name their heads. Only admins see email addresses |

## Rules that always hold
1. A word is new only in the first week that uses it, however many phrases contain it.
2. A waiting phrase is called free from a week only if all its words have been introduced by then.
3. Only a department's heads add, reword or delete its phrases. A phrase moves only when one of them moves it, or has an agreement to that move that still counts.
4. A taught week never changes. No phrase enters it or leaves it, its phrases and their words stay as they were, and it stays taught.
5. Weeks are taught in order, so no later change can alter which words a taught week introduced.
6. Only the tutor links phrases to words, edits the vocabulary, changes the course's settings and marks a week as taught.
7. No move takes the week that the phrase goes to over the limit, or further over it.
8. No week is marked as taught while it has more new words than the limit.
9. A phrase is in a week only once it has been linked to its words, so no week's count leaves a phrase out.
10. Nothing that a phrase depends on disappears: its department, its words and its week.
11. Nobody's move has an effect on other weeks that they weren't shown. In any window, the button that makes a move comes after all its effects, and never covers one.
12. Only an admin changes the departments and their heads.
13. A week goes over the limit, or further over it, through a change of links only if the tutor was shown just that, and agreed.
14. A course that an older build saved opens with the same links and counts, and a phrase with ё keeps its words when its form is saved untouched.
15. A proposal's moves are made all together or not at all, with just the changes of words that each department agreed to, and overfill no week.
16. No proposal changes a taught week.
17. An open proposal can't be edited, reserves no room, changes no count and blocks nothing. A closed one never reopens.
18. A merge is made whole or not at all. After it, the two are one word, which is new in one week at most.
19. A merge moves no phrase, changes no phrase's wording, and leaves the links to all other words as they were.
20. Saving links never silently drops a meaning that the tutor typed.

## Other rules
- A postponement may take another week over the limit, once the head has been shown that. The week is flagged, and can't be marked as taught until it fits. Lowering the limit may do the same, and needs no warning.
- In the move dialog, a choice that would overfill other weeks names them on its button, or counts them if there are over three, beside any words that it adds, and is never called free. "No room" comes first. A placed phrase's dialog opens on the first later week that has room and overfills nothing, or else with nothing chosen.
- A phrase is its department's, and not its author's. A deputy or a successor who is made a head of that department can move it. The tutor and the admin can't move it or agree for it, unless they head it too.
- Marking a week is final, so the tutor is asked to confirm. A slip in a taught phrase or word can't be corrected.
- The count takes all staff to attend every week, so a word that any department's phrase has introduced is known to everyone.
- A phrase's Russian has to have Cyrillic in it, and a vocabulary word can be given only Russian letters, stress marks, digits and a keyboard's punctuation. So a Latin ë or a Greek ό is refused. A word that already has one stays until the tutor corrects it.
- A spelling that's added or corrected has to begin with a letter or a digit, and end with one, stressed or not, or with the bracket that closes a hint. A hint is in round brackets, and isn't blank. Spaces at a spelling's ends are ignored. A word that was saved otherwise stays, and can still be linked to, given another meaning, corrected or merged.
- A phrase can't be given Russian that has a separate ´ (U+00B4) in it. One that was saved with it keeps it while only its meaning or note changes, and any change to its Russian has to take it out.
- When two departments bring a word in the same week, both are credited with it, and the week counts it once, in the color of the older phrase.
- Before saving links that would overfill weeks, the tutor is shown each week's counts, and may go ahead or cancel. Cancelling keeps what they typed. If the weeks or counts have changed by then, they're asked again, even if no week would be overfilled any more.
- A person heads at most one department, and a department may have several heads.
- A phrase's forms that differ in е and ё get a row each in the tutor's form, and changing one letter into the other changes the phrase's words. It doesn't make it another phrase, when looking for a repeat.
- In a reworded phrase, each form begins with the word that it was last linked to in that phrase, even if it was left out or uncounted in between. If that word has been merged away, it begins with the kept one, and if it has been deleted, as any other form would. These are only suggestions: the phrase stays unlinked until the tutor saves, and doesn't stop a word from being deleted.
- Otherwise the tutor's form suggests the word that a form is linked to in another phrase, or else the one for its spelling with the other of е and ё. So всё may begin as the word все, until the tutor retypes it with a hint.
- In the vocabulary, spellings that differ only in case, in stress marks or in ё and е are one word. To keep two such words apart, add a hint, as in "замок (дверной)".
- A form that gives one new spelling two meanings is refused at the later row. The same meaning again, apart from spaces at its ends, or a blank one, makes one word.
- If a word that the tutor saves as new is by then in the vocabulary with another meaning, nothing is saved, and its row says which meaning it has. That's so even if their screen already shows that word. They can add a hint, or save again to take the word as it is. Several such rows are refused one at a time. The same meaning, or a blank one, makes one word here too.
- Once a meaning is typed in a row, its word stops following what other phrases' links suggest. If the tutor then chooses a word from the vocabulary, that word's own meaning stands.
- Invisible characters in a pasted phrase, such as soft hyphens, are ignored, and a non-breaking hyphen counts as a plain one.
- Disabling a head's account ends their headship. The phrases stay with the department.
- A department can't have the same phrase twice. Two departments may each have it. A question mark or a sign such as € or % makes it another phrase, and other punctuation doesn't.
- A phrase has to be waiting before it's deleted, or its Russian words are changed. Changing them sends it back to the tutor. Its meaning, note, case and punctuation can be changed until it's taught.
- A department can be removed only while it has no phrases. Renaming one renames it in taught weeks too.
- The tutor may leave a phrase's names and numbers uncounted, but has to link at least one of its words. A word that's only partly in Cyrillic, such as SPA-центр, has to be retyped or cleared.
- A new course has eight weeks and a limit of ten. It can have up to 104 weeks and a limit of up to 100.
- A week isn't marked as taught if its phrases, their words or the limit have changed since the tutor's screen showed them.
- A taught week keeps the limit that it was taught under. A week with no phrases can be marked too, as for a holiday.
- Once every week is taught, a waiting phrase whose words have all been met is "Free once a week is added".
- Every search ignores spaces at the ends of what's typed, and takes several in a row as one, both there and in what it searches.
- Dates are only labels. A week whose date has passed stays open until the tutor marks it.

### Merging
- On Words, the tutor picks two different words, each by how its spelling begins or by its meaning, and chooses which to keep. Neither is chosen for them.
- A merge may not take a taught word out of the vocabulary. If one of the two has been taught, it has to be the one that's kept. If both have, they can't be merged.
- Before confirming, they're shown each phrase that's linked to the other word, with its department and week, and each week whose count would change, before and after, or else that none would. They're told that there's no undo.
- The forms that were linked to the other word are then linked to the kept one, which has its own spelling and meaning, and the other leaves the vocabulary. A phrase that had both counts the word once.
- A merge is refused, with the reason, if either word, the listed phrases or the listed counts have changed since they were shown. The tutor then sees what it would do now. A change to something that wasn't shown, such as a phrase's note, doesn't stop it.
- Correcting a spelling to one that's in the vocabulary is refused, with a message that the two can be merged.
- A merge leaves proposals open. Like any new links, it may change the words that one would move, and its departments are then asked again. That's so even if the kept word only takes the other's place.
- After a merge, the tutor's form suggests the kept word for the forms that were relinked. The other's spelling isn't remembered, so it can be entered as a new word again.
- A deck of flash cards that's already open keeps its cards until it's started again.

### Proposals
- A proposal has one to eight moves, and may have a reason of up to 300 characters. Each move takes a different linked, untaught phrase, of any department, to another untaught week or to the waiting list.
- A draft shows each word whose first week its moves change together, and those weeks' counts before and after. It fits if it takes no week over the limit, or further over it, and can be sent only then.
- Each department whose phrase would move has to agree, through any one of its heads, and a second head can't agree while the first's agreement counts. Sending counts for the sender's department. The last agreement makes all the moves.
- An agreement counts only while the same words would change between the same weeks as that head was shown, and ends if they stop heading the department. Either way, the department is asked again. A change in a week's count or in the limit leaves it standing.
- If the changes of words go back to those that a head agreed to, that agreement counts again, unless the department has agreed to others since. One that ended with a headship never does.
- Sending or agreeing from a screen that shows other changes of words is refused.
- A proposal that has stopped fitting says where and stays open, but nobody can agree until it fits again.
- Its sender may withdraw it, whatever their role is by then. A head of any of its departments may decline it, even after agreeing.
- It closes by itself when one of its phrases is moved, even by another proposal, or is deleted, or has its Russian changed, if only in case or punctuation. It also closes when a week that it names, to or from, is taught or removed. New links, meanings and notes leave it open.
- "Make room" is offered to heads and the tutor on an overfilled week, and in the move dialog once a week with "No room" is chosen. It lists each phrase in that week whose move, along with any wanted move, would fit and leave the week within the limit. Each comes once, with the earliest week that works, or else the waiting list. The viewer's department comes first, and then older phrases. A draft is offered even if there's none.
- Proposals lists the open ones, newest first, and then the closed ones, latest to close first. A head's link counts the open ones that their department has still to agree to, whether or not they fit.
- Recent moves names, for each of a proposal's moves, the head who agreed for its department. It has the last six moves, and the rest of any proposal that those are part of.
