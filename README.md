# Ten New Words a Week

This web app lets a hotel's departments build one Russian phrase course together. Each week may bring only so many new words, and a word counts as new just once, whichever department's phrase brings it. The app shows what each week really introduces, which waiting phrases would come free, and which later weeks would have to teach a phrase's words if it were postponed.

## Who does what
- **Staff** read the course and the proposals, print a week's sheet, and practice it with flash cards.
- **A department head** adds, rewords, places, postpones and deletes their department's phrases. To make room in a full week, they can propose several moves of any department's phrases. Those are made as one, once a head of each of those departments has agreed.
- **The tutor** links each phrase to its vocabulary words, corrects words, and merges one that was entered twice. The tutor also sets the weekly limit and the calendar, marks weeks as taught, and can send proposals.
- **An admin** invites people, gives them roles, adds departments and names their heads. An admin can also do all that the tutor does, and can demote or disable another admin. Only admins see email addresses.

Nobody joins without an invitation, and a visitor can only sign in or ask for a new password. NOTES.md has the rules in full.

## Trying it
You need Stet and Node 22.15 or later. Run this in the project's folder. It saves the course in data/, and starts with an empty one if that folder isn't there.

    ADMIN_EMAIL=you@example.com ADMIN_PASSWORD=choose-a-password stet run --watch

Open http://127.0.0.1:8081, and sign in with that address and password. You're the admin, so you can play every part yourself.

1. Under **Departments**, add `Housekeeping` and then `Front Office`.
2. Under **People**, set your own "Head of" to Housekeeping.
3. Under **Course**, press "Add a phrase". Type `Вот ваш халат` and `Here is your robe`, press Add, and then Close.
4. Under **To link**, give its three words the meanings `here is`, `your` and `robe`, and press "Save links".
5. Under **Course**, the phrase is waiting, and says "Needs 3 new words". Press Place, choose week 2, and press "Place in week 2". The chart's first three weeks now have **0, 3 and 0** new words.
6. Under **People**, make yourself the head of the Front Office instead. Add `Вот ваш ключ`, meaning `Here is your key`, and link it. Only ключ needs a meaning, which is `key`, and the phrase then says "Needs 1 new word".
7. Place it in week 1. The weeks now have **3, 1 and 0** new words, since staff meet вот and ваш in week 1.
8. Add `Ваш халат`, meaning `Your robe`, and save its links as they are. Under **Course**, it's listed in "These come free", as **"Free from week 2"**.
9. Press Move beside «Вот ваш ключ», and choose week 3. The dialog says **"Week 2 would have to teach"** вот and ваш, for Housekeeping's phrase, and shows "1 → 3 new words".
10. Press "Postpone to week 3". The weeks now have **0, 3 and 1** new words.

For real use, invite the tutor and the heads under People, and choose each head's department there. With no mail settings, the invitations are printed in the terminal.

## What's proved and what's only tested
`stet prove` checks the proofs, and `stet test --scripts` runs the tests, some of which need Chromium.

A *proved* rule holds for every input. A rule that's *checked on every call* is one that the server tests as it runs, and refuses the call if it's broken. A *tested* one has only been tried on examples and on random input. To *overfill* a week is to take it over the limit, or further over it.

The proofs cover calls that return, and trust Stet's store, its sign-in and its delivery of replies to the page. They stop at the figures that the page works out, so drawing those is only tested. It's also only tested that a valid call succeeds from start to end, and that a refused one saves nothing.

### The brief's three rules
1. **A word is new only in the first week that uses it, however many phrases contain it.** This is proved of the server's counts, and of the words that the page lists for each week. A word here is a vocabulary entry that the tutor has linked a phrase to. So one that's entered under two spellings is new twice until they're merged, and one that's left unlinked is never counted. Splitting Russian into words, telling when two spellings are one word, and linking a form to the word that the tutor chose are only tested.
2. **Department heads move only their own phrases.** It's proved of every saved change that a phrase moves only when one of its department's heads moves it, or by a proposal that one of them has agreed to. It's also proved that only they add, reword or delete its phrases, and that they pass the check to do so until a phrase is taught.
3. **A week that has been marked as taught can't be changed.** It's proved of every saved change that the week stays taught, that no phrase enters or leaves it, and that its phrases, their words and the words that it introduced stay the same.

### The other rules
**Free phrases and moves.**
- It's proved that a linked phrase that's waiting is called free from the first untaught week by which all its words have been met, and that placing it there changes no word's first week. If no week teaches some of its words, it's said to need just that many.
- It's proved that a move's dialog offers every untaught week, with the number of words that the phrase would add. Its preview has just the weeks and the words that would change, with the right counts. Each choice lists just the weeks that it would overfill, and one that's called free overfills none.
- It's proved that the dialog and the server agree on whether a phrase fits, and that a linked phrase that fits isn't refused for lack of room.
- It's checked on every call that a move has just the effects that the head's page sent, that its phrase is linked, and that it doesn't overfill the week that it goes to.
- It's only tested that the page sends the effects that it drew, that a button which makes a move comes after them, and that a phrase can't leave its week by being deleted or reworded.

**Links and words.**
- It's proved that the warning about new links lists just the weeks that they would overfill, with their counts, and that saved links have any meanings that were sent for them.
- It's proved that a phrase loses its links when its Russian words change, that no word is given a foreign letter or a stray sign at either end, and that no phrase is given a separate ´. Spotting those changes, letters and signs is only tested.
- It's checked on every call that links overfill just the weeks that the tutor's page agreed to, and that no two words have spellings that were found to be the same.
- It's only tested that the page sends the meanings that the tutor typed, what they're told when a word already has another meaning, and which words their form suggests.

**Merging.**
- It's proved that a merge keeps one word, removes the other, and moves the other's links and suggestions to the kept one. It changes nothing else. The kept word is then met as early as either was, and no week's count goes up.
- It's proved that the summary has both words as they're saved, just the phrases that are relinked and just the weeks whose count changes. Any two different words can be merged, unless the one that would leave has been taught.
- It's checked on every call that the tutor's page sent just that summary.

**Proposals.**
- It's proved that a proposal's moves are made all together, and overfill no week. They're made once a present head of each phrase's department has agreed to just the changes of words that they make, and no sooner. A draft has just those changes, with the right counts.
- It's proved that a proposal has one to eight possible moves, that its moves and reason never change, and that a closed one never changes at all. Only a head, the tutor or an admin sends one, and nobody sends, withdraws or answers one for someone else. Any agreement that's saved is to the changes that the head's page sent.
- It's proved that the check on open proposals closes just those that a change has overtaken, and drops just the agreements of former heads. That it runs after every change, and gives the right reason, is only tested.
- The search for ways to make room, the list of proposals, and that sending or agreeing does save an agreement, are only tested.

**People and saved courses.**
- It's proved that only the tutor or an admin links words, edits the vocabulary, changes the settings or marks a week, and that only an admin changes the departments and their heads. Those who may link a phrase, or send, answer or withdraw a proposal, are proved to pass the check to do so.
- It's proved that a phrase never refers to a department, a word or a week that doesn't exist, and that one which an older build saved keeps its week and its words. That its links go to the right forms is only tested.
- It's checked on every call that a week is marked only within the limit, and with just the phrases, words and limit that the tutor's page sent. So are the rules that the history of moves is only added to, in the right person's name, that only an admin sets someone else's name, and that only the tutor chooses a suggested word.
- It's only tested that visitors see nothing, and that only admins see email addresses. No table is private, since the rest is meant for everyone who is signed in.

Whatever isn't named here is at most tested, such as the departments' totals, the searches and telling that a phrase is a repeat. The tests compare random moves, links, merges, lessons and proposals with a plain model. They also try old screens, people acting at once, lost replies, crashes, courses that older builds saved, and a course of 104 weeks and 1,040 phrases.

## Known limits
- **A slip in a taught week is final.** Two taught words can't be merged, and a taught misspelling has to be the one that's kept.
- **A merge isn't followed everywhere.** The spelling that left can be entered again as a new word, and an open deck of flash cards keeps its old cards.
- **Stress never makes another word or phrase.** За́мок and замо́к share a row in the tutor's form, so one goes uncounted. A phrase keeps its links when its stress moves, and «Я пла́чу» is refused as a repeat of «Я плачу́».
- **Some typing is misread.** A ', ’ or \` that's typed for stress cuts its word in two. A lone Latin letter that looks Russian, such as c, begins as "Not counted", and lets a phrase be added twice.
- **Numbers are handled badly.** «-5 градусов» is refused as a repeat of «5 градусов», while «12-14» and «12–14» are taken for different words. A phrase has to leave its week before a time or a price in it can be corrected.
- **The Turkish letters go letter by letter,** so его becomes "yego", though it's said with a v. A stressed ы looks like a stressed и, and an и or е with a grave stress mark stays Cyrillic.
- **Three actions give no warning.** Disabling a head ends their headship and their agreements, which Enable doesn't bring back. Shortening the course closes the proposals that name the removed weeks. Inviting someone again resets their role to the one in the form, which begins on Staff.
- **An open screen can mislead.** A move's dialog says that nothing would change for a week that has just been removed, though the move is refused. A draft's row that's left on "Choose a week…" becomes a move if someone moves its phrase.
- **Large courses are slow or hard to read.** Each save under To link takes about 3 seconds with 300 phrases waiting, and the first screen takes about 8 with 10,400 words. At a limit of 100, its chart is almost blank.

## Reading the code
The server is in src/, the page in site/src/, and what both use in share/. Start with share/syllabus.stet, which counts the words. Then read src/rows.stet for what's saved, src/rules.stet for what every change must obey, and src/access.stet for who may do what. Most other files in src/ export what the screens call. src/hotel.tests has the tests' people and helpers, and src/first_course.tests follows the example above.

The page uses Stet's look, data tables, dialogs, menus, combobox, toasts and tooltips. It leaves out extra/sortable, since a week's phrases have no order, most aren't the viewer's to drag, and a move's effects should be read before it's made. It leaves out MultiSelect, since the tutor links each form in a phrase to one word, which takes a combobox for each, each phrase in a proposal needs a row with its week, and a merge takes just two words.

## Putting it online
Stet's pages are experimental.

For a hosting service, run `stet release --verify --target x86_64-linux-gnu` and then `stet deploy docker`, which adds a Dockerfile and out/backup. Ship everything in out/, and give it these settings. `stet doc DEPLOY BACKUPS` has the rest. Back up before an upgrade, since an older build may not open what a newer one has saved.
- HOST=0.0.0.0 serves other machines, and PORT is 8080 by default. HOSTS lists the names that people call it by, separated by commas, such as notes.example.com or a router's nas.lan or nas.fritz.box. The server refuses any other, apart from an address or a local name such as localhost.
- STET_BEHIND_PROXY=https says that a proxy in front of it handles TLS. With no proxy, as on a local network, set it to `none`. Passwords and cookies then travel unencrypted.
- DATA is the folder that it saves in, which has to be on a disk that lasts. After the first start, set DATA_THERE=1, so that it won't start empty if that disk is missing. Back it up with `out/backup --from FOLDER --to NEW_FOLDER`, and never with cp.
- ADMIN_EMAIL and ADMIN_PASSWORD add an admin. Use an address that's yours, since its mail can reset the password. If no admin can sign in, a new address adds another.
- SMTP is the mail relay's HOST:PORT, and SMTP_LOGIN is user:password@HOST if it needs a login. MAIL_FROM is the sender's address, and SITE_URL is where a mail's links lead.
