# Ten New Words a Week

A Russian phrase course that a hotel's departments build together. Heads enter the phrases their staff need and place them in weeks. The tutor links each phrase to its words, sets a weekly limit on new ones, and marks weeks as taught. The app shows what each week really introduces, which waiting phrases would come free, and which later weeks a postponement would burden. Staff get a sheet to print and flash cards for each week. NOTES.md has the rules, and the open questions.

## Starting it

    ADMIN_EMAIL=you@example.com ADMIN_PASSWORD=choose-a-password stet run --watch

Sign in at http://127.0.0.1:8081 and add the departments. Then, under People, invite the tutor and the heads, and choose each head's department. With no mail settings, the invitations are printed in the terminal. To try it alone, make yourself a head, since an admin can already do what the tutor does. Admins can demote or disable each other.

`stet prove` and `stet test --scripts` check it. The tests and `--watch` need Node 22.15 or later.

## What's proved
Of the counting, in share/syllabus.stet:
- A word is new in the first week that uses it, once, and in no other week.
- A phrase is found free from just those weeks by which all its words have been introduced, and placing it there changes no word's first week.
- A phrase affects only its own words, and later weeks never change which words an earlier one introduces.

Of every mutation, in src/rules.stet. These are also checked on every change:
- Only a department's heads add, reword, move or delete its phrases.
- A taught week stays taught, no phrase enters or leaves it, and its phrases and their words don't change.
- Only the tutor or an admin links words, edits the vocabulary, changes the settings or marks a week. Only an admin changes the departments and their heads.

## What's checked on every call
- A move doesn't overfill the week that it goes to, and a week that's over the limit isn't marked as taught.
- A move has just the effects that the head was shown.
- A phrase's department, words and week exist, and it's in a week only if it has been linked.

## What's only tested
- Handing the saved phrases to the proved counting, which is how the limit and the taught words are found. Random moves are compared with a plain model.
- Everything on the page, whose figures are compared with answers that were worked out by hand.
- Splitting Russian into words, and telling when two spellings are one word.
- That visitors see nothing, and only admins see email addresses. No table is private, since the rest is meant for everyone who is signed in.
- Old screens, people acting at once, lost replies, crashes, and a course of 104 weeks and 1,040 phrases.

The spelling in Turkish letters goes letter by letter. It's a reading aid, and doesn't show stress.

## Reading the code
Start with share/syllabus.stet, and then src/rows.stet, src/rules.stet and src/access.stet. The other files in src/ export what the screens in site/src/ call, and src/hotel.tests has the scenes' cast.

The page uses Stet's look, data tables, dialogs, menus, combobox, toasts and tooltips. It leaves out extra/sortable, since a week's phrases have no order, most aren't the viewer's to drag, and a move's effects should be read before it's made. It leaves out MultiSelect, since the tutor links each form in a phrase to one word, which takes a combobox for each.

## Putting it online
Stet's pages are experimental, and `stet doc KNOWN.pages` lists their known bugs.

For a hosting service, run `stet release --verify --target x86_64-linux-gnu` and then `stet deploy docker`, which adds a Dockerfile and out/backup. Ship everything in out/, and give it these settings. `stet doc DEPLOY BACKUPS` has the rest.
- HOST=0.0.0.0 serves other machines, and PORT is 8080 by default. HOSTS lists the names that people call it by, separated by commas, such as notes.example.com or a router's nas.lan or nas.fritz.box. The server refuses any other, apart from an address or a local name such as localhost.
- STET_BEHIND_PROXY=https says that a proxy in front of it handles TLS. With no proxy, as on a local network, set it to `none`. Passwords and cookies then travel unencrypted.
- DATA is the folder that it saves in, which has to be on a disk that lasts. After the first start, set DATA_THERE=1, so that it won't start empty if that disk is missing. Back it up with `out/backup --from FOLDER --to NEW_FOLDER`, and never with cp.
- ADMIN_EMAIL and ADMIN_PASSWORD add an admin. Use an address that's yours, since its mail can reset the password. If no admin can sign in, a new address adds another.
- SMTP is the mail relay's HOST:PORT, and SMTP_LOGIN is user:password@HOST if it needs a login. MAIL_FROM is the sender's address, and SITE_URL is where a mail's links lead.
