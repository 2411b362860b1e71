# Reviews

## 2027-01-08, after merging was added (2b17135)
I read the server's and the page's code, and ran the built server with Chromium at phone and desktop widths. I found four bugs, and none in what a merge saves.

These worked:
- Merging, with a move meanwhile, a double click, eight confirmations at once, no network, taught words, an open proposal, and a week that was about to be marked. A visitor and a head were refused, and the course was the same after a kill and a restart.
- Linking phrases with Turkish and Greek letters, invisible characters, emoji, markup and times, and one that was reworded meanwhile.
- A proposal from draft to last agreement, odd addresses and dates, and inviting an address that has an account.
- Courses of 104 weeks. With 1,040 words the first screen takes 2 s, and with 10,400 it takes 8 s. Merging a word that 2,600 phrases have takes 1 s.

### Bugs, worst first
1. **A new word's meaning is dropped without warning if someone else has just added that spelling.**
   - Input: Spa has «Вот замок», and the Front Office has «Замок сломан». The tutor opens the second, where замок is a new word, and types "lock" and "broken". Their network drops. An admin links the first, with замок as "castle", and Spa places it in week 1. The tutor presses Save links, and their network comes back.
   - Right: it's refused, so that the tutor can add a hint. They asked for a new word, and never saw "castle". NOTES.md refuses two meanings for one new spelling when they come in one form, and a screen that has stayed connected shows "castle" and warns that "lock" may not have been saved.
   - Got: it's saved with no message, and "lock" is lost. «Замок сломан» has замок as "castle", first met in week 1, and "Needs 1 new word" where it needs 2. Calling `linking/link` with a saved spelling and another meaning also answers "saved".
2. **A phrase with a minus sign is refused as a repeat.**
   - Input: a head adds «Парковка на 1 этаже» and then «Парковка на -1 этаже», or «Вода 5 градусов» and then «Вода -5 градусов».
   - Right: both are added. They say different things, and by NOTES.md a sign such as € or % makes another phrase. «+1» is accepted, and so is «−1» with U+2212, which keyboards lack.
   - Got: "Your department already has that phrase."
3. **The merge dialog doesn't find a word by its meaning if a space is typed before or after it.**
   - Input: полотенце means "havlu". In First word, type "havlu ", as a phone's keyboard does when a word is completed.
   - Right: полотенце is offered. The ticket asks that a word be found by its meaning, and "полотенце " finds it, as "havlu " does in the table's search.
   - Got: "No word matches."
4. **A grave stress mark on и or е leaves a Cyrillic letter among the Turkish ones.**
   - Input: a head adds «Спасѝбо», with U+0300 as the stress mark. The vocabulary takes that for stress, as it does U+0301.
   - Right: "spasìbo", since the line is for staff who can't read Cyrillic.
   - Got: "spasѝbo", with the Cyrillic ѝ, which that line's italics draw as "spasùbo". A stressed е becomes the Cyrillic ѐ.

### For the owner to decide
I tried each of these, and each could hurt a user. All but the last three are named in README.md or NOTES.md.
- **Two taught words can't be merged,** and a taught slip has to be the one that's kept. So a word that's noticed too late stays in the vocabulary twice, or under the wrong spelling, for good.
- **A spelling that was merged away can come straight back.** With нужны linked to нужен, merge нужен into нужный. For «Вам нужен ключ» the form then begins with нужен as a new word, though it does offer "A form of нужный?".
- **An open deck of flash cards doesn't follow a merge,** though the ticket says that the cards do. Week 2's deck kept its four cards when the week had three.
- **«Где за́мок и замо́к» has one row for both words,** so one goes uncounted.
- **A ', ’ or ` that's typed for stress cuts the word in two.** «Спаси'бо» offers the tutor спаси and бо as new words.
- **A stress mark never makes another word or phrase.** In a week, «Где за́мок» can be reworded to «Где замо́к», "Where is the lock". It keeps its link to "castle", and the tutor isn't asked. A department that has «Я плачу́» is refused «Я пла́чу».
- **A stressed ы is hard to tell from a stressed и in Turkish letters,** since the accent takes the dot's place: мы́ло is "mı́lo", and ми́ло is "mílo".
- **A long queue under To link is slow.** With 520 words in the vocabulary, each save takes 0.5 s with 30 phrases waiting, 1.5 s with 100, and 3 s with 300.

## 2027-01-08, where that review didn't look (0310111)
I read the code apart from merging, and ran the built server with Chromium. I found five more bugs. None loses saved data, or lets anyone change what isn't theirs. I didn't try the four above again.

These worked:
- Accounts: 400 invitations, inviting again, a replaced link, a mail relay that's down, two admins demoting each other at once, being demoted or disabled with a screen open, and Back after signing out.
- Settings at and past their limits, and changed by two people at once. Renaming a department, and trying to remove one that has phrases.
- Searching with ё, stress marks and Turkish letters, filtering and sorting, a Turkish browser, and printing in dark mode.
- Double clicks on Agree, Save links, Withdraw and Disable, a lost reply to Send, and eight tabs across a restart.
- A second server on the same data is refused. A data file that's cut short stops the start, or is reported in the log if the server had been killed.
- With 104 weeks and 10,400 words, the move dialog, Make room, a draft, the tables and 60 open proposals each open in about 1 s or less.

### Bugs, worst first
1. **On a phone, the button that postpones a phrase covers the weeks that would have to teach its words.**
   - Input: a course of 20 weeks has the Front Office's «Вот ваш ключ, пожалуйста» in week 1, and Housekeeping's «Вот халат» in week 2 and «Ваш ключ, пожалуйста» in week 3. In a window of 390 × 664, the Front Office's head opens "Move or postpone", taps week 4, and taps "Postpone to week 4".
   - Right: they see first that week 2 would go from 1 new word to 2, and week 3 from 0 to 3. SPEC.md says that postponing reveals those weeks, and rule 11 that no move has an effect that wasn't shown.
   - Got: the weeks' buttons, with "Free" on week 4, and straight under them Postpone and Cancel, as if the dialog ended there. None of the effects is in view unless they scroll on past those buttons, and the move is made. At 390 × 844 it's the same with 26 weeks. At 390 × 664 with 12 weeks, only "Week 1 would no longer teach" is in view.
2. **After a phrase is reworded, the tutor's form forgets its links, and may begin with the wrong word.**
   - Input: the vocabulary has замок as "castle", from «Это замок». The tutor then links «Замок сломан» to замок (дверной), "lock". Its head rewords it to «Ваш замок сломан», and the tutor opens it.
   - Right: замок begins as замок (дверной). By NOTES.md, the form "suggests the word that a form was linked to before".
   - Got: замок, "castle", "In the vocabulary", ready to be saved. In the same way, once «Где дети?» is reworded to «Где ваши дети?», дети begins as a new word, with no mention of ребёнок, which it was linked to. Saving that would make one word new twice.
3. **Changing a hyphen between numbers to a dash counts as changing a phrase's words.**
   - Input: «Обед 12-14» is in week 5, with only обед linked. Its head rewords it to «Обед 12–14». Another head, who has «Завтрак 7-10», adds «Завтрак 7–10».
   - Right: the first is saved, and the second is refused as a repeat. By NOTES.md, punctuation can be changed until a phrase is taught, and a dash doesn't make it another phrase.
   - Got: "Move this phrase out of week 5 before you change its words", and the repeat is added. So is «Завтрак 7 - 10».
4. **A draft proposal finds no phrases if a space is typed after the department.** It's like bug 3 of the review above, on another screen.
   - Input: under New proposal, type "Housekeeping ", as a phone's keyboard does when a word is completed.
   - Right: Housekeeping's phrases are offered, as they are without the space. The box says to search by department.
   - Got: none is offered. A space before a phrase's first word, as in " Номер", does the same.
5. **A move's dialog says that nothing would change, for a week that has just been removed.**
   - Input: a head chooses week 8 for «Красное вино», which needs two new words. The tutor shortens the course to seven weeks.
   - Right: the dialog says that there's no week 8, or asks for another week.
   - Got: "No week's new words would change", over "Place in week 8". The move itself is then refused.

### For the owner to decide
I tried each of these, and each could hurt a user. The first three are named in README.md or NOTES.md.
- **Turkish letters mislead on common words,** since they go letter by letter. Staff are given "yego" for его and "segodnya" for сегодня, which are said with a v, and "bulon" for бульон, which is said "bulyon".
- **Disable takes one click, with no question, and Enable doesn't undo it.** The head comes back without their department, and their agreements are gone.
- **Shortening the course closes proposals for good, with no warning to the tutor.** Going down to six weeks closed one that named week 7.
- **A Latin letter that looks like a Russian word begins as "Not counted".** With a Latin c, «Чай c лимоном» needs 2 new words where it should need 3, and the same department can add it again with a Cyrillic с.
- **A time or a price can't be corrected in a week,** even if the tutor left it uncounted. To become «Обед 13-15», «Обед 12-14» has to give up its place and be linked again.
- **Sending an invitation again resets its role.** It takes filling in the form afresh, which begins on Staff, so an invited tutor became staff with no warning.
- **A draft can gain a move that nobody chose.** A phrase is picked and left on "Choose a week…", and its head then moves it from week 2 to week 3. The row becomes "Week 3 → week 2". The first press of Send is stopped.
- **At a limit of 100, the first screen's chart is almost blank.** A full week is drawn as five thin lines.
