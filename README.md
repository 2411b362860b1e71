# Ten New Words a Week

A Russian phrase course that a hotel's departments build together. Heads enter the phrases their staff need and place them in weeks. The tutor links each phrase to its words, merges a word that was entered twice, sets a weekly limit on new ones, and marks weeks as taught. The app shows what each week really introduces, which waiting phrases would come free, and which weeks a postponement or a change of links would overfill. To make room in a full week, a head or the tutor proposes several moves, which are made as one once each department has agreed. Staff get a sheet to print and flash cards for each week. NOTES.md has the rules, and the open questions.

## Starting it

    ADMIN_EMAIL=you@example.com ADMIN_PASSWORD=choose-a-password stet run --watch

Sign in at http://127.0.0.1:8081 and add the departments. Then, under People, invite the tutor and the heads, and choose each head's department. With no mail settings, the invitations are printed in the terminal. To try it alone, make yourself a head, since an admin can already do what the tutor does. Admins can demote or disable each other.

`stet prove` and `stet test --scripts` check it. The tests and `--watch` need Node 22.15 or later, and the tests of layout need Chromium.

## What's proved
The proofs cover calls that return, and trust Stet's store, its sign-in and its delivery of replies to the page. That a refused call saves nothing is the store's doing, and is only tested.

A word here is an entry in the vocabulary, and a phrase's words are those that the tutor linked it to. So a word that's entered under two spellings is new twice until the tutor merges them, and one that isn't linked is never counted. That a link goes to the word that the tutor chose is only tested. To overfill a week is to take it over the limit, or further over it.

Of the counting, in share/syllabus.stet and src/state.stet:
- A word is new in the first week that uses it, once, and in no other week.
- The server's count for a week, and its test of whether a word has been taught, are right for the saved phrases and their links.
- A phrase is free in just those weeks by which all its words have been introduced. Placing it in one changes no word's first week.
- A move's effects list just the words whose first week changes, and just the weeks that it overfills.

Of every change that's saved, in src/rules.stet. The server checks most of these as it runs, too:
- Only a department's heads add, reword or delete its phrases. A phrase moves only when one of them moves it, or by a proposal that one of them has agreed to.
- A taught week stays taught, no phrase enters or leaves it, even by a proposal, and its phrases and their words don't change.
- Nothing alters which words a taught week introduced.
- Only the tutor or an admin links words, edits the vocabulary, changes the settings or marks a week. Only an admin changes the departments and their heads.
- A phrase never refers to a department, a word or a week that doesn't exist.
- A phrase loses its links when its Russian words change. No word is given a foreign letter or a stray sign at either end, and no phrase a separate ´. Spotting those changes, letters and signs is only tested.

Of proposals, in src/proposal_rules.stet, proposals.stet, joint_moves.stet and lapsing.stet:
- A proposal's moves are made all together, and overfill no week. They're made only if a present head of each phrase's department has agreed to just what they do: which words change their first week, from where and to where.
- A proposal's moves and reason never change, and a closed one never changes at all.
- Only a head, the tutor or an admin sends one, and in their own name. Only its sender withdraws it. A head agrees or declines only for their own department.
- One is sent only with one to eight moves, each of a different linked, untaught phrase to another untaught week or the waiting list.
- Nobody can send or agree to one that would overfill a week. Its moves are made once every department's agreement counts, and until then it changes no phrase.
- Any agreement that's saved is to the changes of words that the head's page sent. That sending or agreeing does save one is only tested.
- The check on open proposals closes just those with a phrase that was moved, deleted or given other Russian, or with a week that was taught or removed. It drops just the agreements of those who no longer head their department. That it runs after every change, and gives the right reason for closing, is only tested.

Of links, in src/linking.stet and src/rows.stet:
- The warning about new links lists just the weeks that they would overfill, with their counts before and after.
- If links are saved, each counted form's word has any meaning that was sent for it, apart from spaces at its ends. That the page sends the meanings that the tutor typed is only tested.
- A phrase that an older build saved keeps its week and its words when it's upgraded. That each link goes to the right forms is only tested.

Of merging two words, in src/merging.stet:
- A merge keeps one word as it is, takes the other out of the vocabulary, and moves the other's links to the kept one. It changes no phrase's week, wording or department, no other link and no other word.
- A form that remembered the other word as its last link remembers the kept one, and the rest remember what they did.
- After it, the kept word is first met as early as either was, and is new in one week at most. No other word's first week changes, and no week's count goes up.
- The summary for the tutor to confirm has both words as they're saved. It lists just the phrases that are relinked, with their departments and weeks, and just the weeks whose count changes, with their counts before and after.
- Any two different words can be merged, unless the one that would leave has been taught. That the whole call then succeeds is only tested.

Of who is let through, in src/access.stet and src/moves.stet. That the whole call then succeeds is only tested:
- Until a phrase is taught, its department's heads pass the check to change it, and the tutor and the admins pass the check to link it. The page is sent the same answers.
- Heads, the tutor and the admins pass the check to send a proposal. While it's open, its sender passes the check to withdraw it, and its departments' heads the check to answer it.
- Every untaught week of the course is open, and a linked phrase that fits in one isn't refused for lack of room.

Of the figures that the page works out, in site/src/plan.stet, weeks.stet, preview.stet and drafting.stet. Drawing them, with the right spellings, meanings and departments, is only tested:
- The server sends each saved phrase once, with its week and its words (src/course.stet).
- A week lists just the words that are new in it, each once.
- A linked phrase that's waiting is called free from the first untaught week by which all its words have been met. If the course has no such week left, it's free once one is added. If no week teaches some of its words, it needs that many new ones.
- A move's dialog has every open week, with how many words the phrase would add to it. A phrase fits there by the same test as on the server.
- Each of that dialog's choices, including Later, lists just the weeks that it would overfill. A choice that's called free overfills none.
- A move's preview has just the weeks whose new words would change, with those words and the counts before and after, and just the words that no week would teach any more.
- A draft proposal has just the words whose first week its moves would change, the weeks that those words would leave or join, with their counts before and after, and the weeks that it would overfill.

## What's checked on every call
The counts, effects and summaries that these compare are the proved ones.
- A move doesn't overfill the week that it goes to. A week that's over the limit isn't marked as taught, and one that is marked keeps the limit of that day.
- A move has just the effects that the head's page sent with it.
- Links are saved only if the tutor's page sent just the weeks that they overfill, with those counts.
- A merge is made only if the tutor's page sent just its summary.
- A week is marked with just the phrases, words and limit that the tutor's page sent.
- A phrase is in a week only if it has been linked.
- Unless the tutor or an admin makes the change, a form is only given a word to remember that it was linked to.
- No two words in the vocabulary have spellings that were found to be the same.
- The history of moves is only added to, in the name of the mover or of the head who agreed to the move, and only an admin sets someone else's name.

## What's only tested
- That valid calls succeed. Random moves, relinkings, merges, limits, lessons, proposals and answers are compared with a plain model.
- That each of the server's checks in src/rules.stet refuses a bad change, and that a phrase can't leave its week unseen by being deleted or reworded.
- What the screens draw, that a move is sent with the effects that were drawn, that links are sent with the weeks that the tutor agreed to, and that a merge is sent as it was drawn. The weeks' words, the waiting list, a move's dialog, the choice that it opens on, the tutor's warning and a merge's dialog are compared with the model, and the rest with answers that were worked out by hand.
- That the buttons which make a move, send a proposal or agree to one come after all the effects, in four sizes of window. A move's is tried in courses of 8 to 104 weeks.
- What a reworded phrase's form begins with, which is compared with a model, and that every search box ignores extra spaces.
- The search for ways to make room, which is compared with trying every move. The draft that one opens is worked out afresh.
- The list of proposals and the count on its link, which are compared with the model. That a proposal is sent or agreed to with the moves and the changes of words that were drawn.
- The other figures: each department's totals, the words' colors, the words already met, how far a week is over its limit, and which phrases need a postponed word.
- Splitting Russian into words, telling when two spellings are one word or a phrase is a repeat, saving the links that the tutor chose, and what the tutor is told and can do when a new word already has another meaning.
- That visitors see nothing, and only admins see email addresses. No table is private, since the rest is meant for everyone who is signed in.
- Old screens, people acting at once, lost replies, crashes, courses that older builds saved (src/old_course/ and src/stray_stop_course/), and a course of 104 weeks and 1,040 phrases.

Forms in one phrase that differ only in case or stress, such as за́мок and замо́к, share a row in the tutor's form. They're linked to one word, so the other goes uncounted. Moving a stress mark doesn't count as changing a phrase's words either, so it keeps its links.

A ` or a ' that's typed for stress isn't refused, as ´ is. It cuts its word in two, and the tutor sees both halves.

The spelling in Turkish letters goes letter by letter. It's a reading aid, and shows stress only where the Russian has a stress mark.

## Reading the code
Start with share/syllabus.stet, and then src/rows.stet, src/rules.stet and src/access.stet. The other files in src/ export what the screens in site/src/ call, and src/hotel.tests has the scenes' cast.

The page uses Stet's look, data tables, dialogs, menus, combobox, toasts and tooltips. It leaves out extra/sortable, since a week's phrases have no order, most aren't the viewer's to drag, and a move's effects should be read before it's made. It leaves out MultiSelect, since the tutor links each form in a phrase to one word, which takes a combobox for each, each phrase in a proposal needs a row with its week, and a merge takes just two words.

## Putting it online
Stet's pages are experimental, and `stet doc KNOWN.pages` lists their known bugs.

For a hosting service, run `stet release --verify --target x86_64-linux-gnu` and then `stet deploy docker`, which adds a Dockerfile and out/backup. Ship everything in out/, and give it these settings. `stet doc DEPLOY BACKUPS` has the rest. Back up before an upgrade, since an older build may not open what a newer one has saved.
- HOST=0.0.0.0 serves other machines, and PORT is 8080 by default. HOSTS lists the names that people call it by, separated by commas, such as notes.example.com or a router's nas.lan or nas.fritz.box. The server refuses any other, apart from an address or a local name such as localhost.
- STET_BEHIND_PROXY=https says that a proxy in front of it handles TLS. With no proxy, as on a local network, set it to `none`. Passwords and cookies then travel unencrypted.
- DATA is the folder that it saves in, which has to be on a disk that lasts. After the first start, set DATA_THERE=1, so that it won't start empty if that disk is missing. Back it up with `out/backup --from FOLDER --to NEW_FOLDER`, and never with cp.
- ADMIN_EMAIL and ADMIN_PASSWORD add an admin. Use an address that's yours, since its mail can reset the password. If no admin can sign in, a new address adds another.
- SMTP is the mail relay's HOST:PORT, and SMTP_LOGIN is user:password@HOST if it needs a login. MAIL_FROM is the sender's address, and SITE_URL is where a mail's links lead.
