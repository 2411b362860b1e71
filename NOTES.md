# Notes

## Open questions
Each says what the app does until the owner decides otherwise.

- **Should other signs that are typed for stress be refused, as ´ is?** They aren't. A ` or a ' inside a word still cuts it in two, and the tutor sees both halves.

## Who may see and do what
| Who | May |
|-|-|
| A visitor | Sign in, or ask for a new password. Nobody joins without an invitation |
| A member of staff | Read the whole course, print a week and practice it |
| A department head | Also add, reword, place, postpone and delete their department's phrases |
| The tutor | Also link phrases to words, correct the vocabulary, set the limit and the calendar, and mark weeks as taught |
| An admin | Do what the tutor does, invite people, give roles, add departments and name their heads. Only admins see email addresses |

## Rules that always hold
1. A word is new only in the first week that uses it, however many phrases contain it.
2. A waiting phrase is called free from a week only if all its words have been introduced by then.
3. Only a department's heads add, reword, move or delete its phrases.
4. A taught week never changes. No phrase enters it or leaves it, its phrases and their words stay as they were, and it stays taught.
5. Weeks are taught in order, so no later change can alter which words a taught week introduced.
6. Only the tutor links phrases to words, edits the vocabulary, changes the course's settings and marks a week as taught.
7. No move takes the week that the phrase goes to over the limit, or further over it.
8. No week is marked as taught while it has more new words than the limit.
9. A phrase is in a week only once it has been linked to its words, so no week's count leaves a phrase out.
10. Nothing that a phrase depends on disappears: its department, its words and its week.
11. Nobody's move has an effect on other weeks that they weren't shown.
12. Only an admin changes the departments and their heads.
13. A week goes over the limit, or further over it, through a change of links only if the tutor was shown just that, and agreed.
14. A course that an older build saved opens with the same links and counts, and a phrase with ё keeps its words when its form is saved untouched.

## Other rules
- A postponement may take another week over the limit, once the head has been shown that. The week is flagged, and can't be marked as taught until it fits. Lowering the limit may do the same, and needs no warning.
- In the move dialog, a choice that would overfill other weeks names them on its button, or counts them if there are over three, beside any words that it adds, and is never called free. "No room" comes first. A placed phrase's dialog opens on the first later week that has room and overfills nothing, or else with nothing chosen.
- A phrase is its department's, and not its author's. A deputy or a successor who is made a head of that department can move it. The tutor and the admin can't, unless they head it too.
- Marking a week is final, so the tutor is asked to confirm. A slip in a taught phrase or word can't be corrected.
- The count takes all staff to attend every week, so a word that any department's phrase has introduced is known to everyone.
- A phrase's Russian has to have Cyrillic in it, and a vocabulary word can be given only Russian letters, stress marks, digits and a keyboard's punctuation. So a Latin ë or a Greek ό is refused. A word that already has one stays until the tutor corrects it.
- A phrase can't be given Russian that has a separate ´ (U+00B4) in it. One that was saved with it keeps it while only its meaning or note changes, and any change to its Russian has to take it out.
- When two departments bring a word in the same week, both are credited with it, and the week counts it once, in the color of the older phrase.
- Before saving links that would overfill weeks, the tutor is shown each week's counts, and may go ahead or cancel. Cancelling keeps what they typed. If the weeks or counts have changed by then, they're asked again, even if no week would be overfilled any more.
- A person heads at most one department, and a department may have several heads.
- A phrase's forms that differ in е and ё get a row each in the tutor's form, and changing one letter into the other changes the phrase's words. It doesn't make it another phrase, when looking for a repeat.
- The tutor's form suggests the word that a form was linked to before, or else the one for its spelling with the other of е and ё. So всё may begin as the word все, until the tutor retypes it with a hint.
- In the vocabulary, spellings that differ only in case, in stress marks or in ё and е are one word. To keep two such words apart, add a hint, as in "замок (дверной)".
- A form that gives one new spelling two meanings is refused at the later row. The same meaning again, apart from spaces at its ends, or a blank one, makes one word.
- Invisible characters in a pasted phrase, such as soft hyphens, are ignored, and a non-breaking hyphen counts as a plain one.
- Disabling a head's account ends their headship. The phrases stay with the department.
- A department can't have the same phrase twice. Two departments may each have it. A question mark or a sign such as € or % makes it another phrase, and other punctuation doesn't.
- A phrase has to be waiting before it's deleted, or its Russian words are changed. Changing them sends it back to the tutor. Its meaning, note, case and punctuation can be changed until it's taught.
- A department can be removed only while it has no phrases. Renaming one renames it in taught weeks too.
- The tutor may leave a phrase's names and numbers uncounted, but has to link at least one of its words. A word that's only partly in Cyrillic, such as SPA-центр, has to be retyped or cleared.
- A new course has eight weeks and a limit of ten. It can have up to 104 weeks and a limit of up to 100.
- A week isn't marked as taught if its phrases, their words or the limit have changed since the tutor's screen showed them.
- A taught week keeps the limit that it was taught under. A week with no phrases can be marked too, as for a holiday.
- Once every week is taught, a waiting phrase whose words have all been met is "Free once a week is added".
- Dates are only labels. A week whose date has passed stays open until the tutor marks it.
