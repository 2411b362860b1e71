# Reviews

## 2027-01-08, after merging was added (2b17135)
I read the server's and the page's code, and ran the built server with Chromium at phone and desktop widths. I found four bugs, and none in what a merge saves.

These worked:
- Merging, with a move meanwhile, a double click, eight confirmations at once, no network, taught words, an open proposal, and a week that was about to be marked. A visitor and a head were refused, and the course was the same after a kill and a restart.
- Linking phrases with Turkish and Greek letters, invisible characters, emoji, markup and times, and one that was reworded meanwhile.
- A proposal from draft to last agreement, odd addresses and dates, and inviting an address that has an account.
- Courses of 104 weeks. With 1,040 words the first screen takes 2 s, and with 10,400 it takes 8 s. Merging a word that 2,600 phrases have takes 1 s.

### Bugs, worst first
1. **A new word's meaning is dropped without warning if someone else has just added that spelling.**
   - Input: Spa has «Вот замок», and the Front Office has «Замок сломан». The tutor opens the second, where замок is a new word, and types "lock" and "broken". Their network drops. An admin links the first, with замок as "castle", and Spa places it in week 1. The tutor presses Save links, and their network comes back.
   - Right: it's refused, so that the tutor can add a hint. They asked for a new word, and never saw "castle". NOTES.md refuses two meanings for one new spelling when they come in one form, and a screen that has stayed connected shows "castle" and warns that "lock" may not have been saved.
   - Got: it's saved with no message, and "lock" is lost. «Замок сломан» has замок as "castle", first met in week 1, and "Needs 1 new word" where it needs 2. Calling `linking/link` with a saved spelling and another meaning also answers "saved".
2. **A phrase with a minus sign is refused as a repeat.**
   - Input: a head adds «Парковка на 1 этаже» and then «Парковка на -1 этаже», or «Вода 5 градусов» and then «Вода -5 градусов».
   - Right: both are added. They say different things, and by NOTES.md a sign such as € or % makes another phrase. «+1» is accepted, and so is «−1» with U+2212, which keyboards lack.
   - Got: "Your department already has that phrase."
3. **The merge dialog doesn't find a word by its meaning if a space is typed before or after it.**
   - Input: полотенце means "havlu". In First word, type "havlu ", as a phone's keyboard does when a word is completed.
   - Right: полотенце is offered. The ticket asks that a word be found by its meaning, and "полотенце " finds it, as "havlu " does in the table's search.
   - Got: "No word matches."
4. **A grave stress mark on и or е leaves a Cyrillic letter among the Turkish ones.**
   - Input: a head adds «Спасѝбо», with U+0300 as the stress mark. The vocabulary takes that for stress, as it does U+0301.
   - Right: "spasìbo", since the line is for staff who can't read Cyrillic.
   - Got: "spasѝbo", with the Cyrillic ѝ, which that line's italics draw as "spasùbo". A stressed е becomes the Cyrillic ѐ.

### For the owner to decide
I tried each of these, and each could hurt a user. All but the last three are named in README.md or NOTES.md.
- **Two taught words can't be merged,** and a taught slip has to be the one that's kept. So a word that's noticed too late stays in the vocabulary twice, or under the wrong spelling, for good.
- **A spelling that was merged away can come straight back.** With нужны linked to нужен, merge нужен into нужный. For «Вам нужен ключ» the form then begins with нужен as a new word, though it does offer "A form of нужный?".
- **An open deck of flash cards doesn't follow a merge,** though the ticket says that the cards do. Week 2's deck kept its four cards when the week had three.
- **«Где за́мок и замо́к» has one row for both words,** so one goes uncounted.
- **A ', ’ or ` that's typed for stress cuts the word in two.** «Спаси'бо» offers the tutor спаси and бо as new words.
- **A stress mark never makes another word or phrase.** In a week, «Где за́мок» can be reworded to «Где замо́к», "Where is the lock". It keeps its link to "castle", and the tutor isn't asked. A department that has «Я плачу́» is refused «Я пла́чу».
- **A stressed ы is hard to tell from a stressed и in Turkish letters,** since the accent takes the dot's place: мы́ло is "mı́lo", and ми́ло is "mílo".
- **A long queue under To link is slow.** With 520 words in the vocabulary, each save takes 0.5 s with 30 phrases waiting, 1.5 s with 100, and 3 s with 300.
