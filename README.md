# What Was Said at Lunch

This is a discussion board for a hybrid team, so that people who miss a conversation in the office still get their say. Each topic lists the colleagues whom it concerns. After talking it over, someone posts a recap and ticks who was there. It's then the turn of everyone else on the topic, who can reply or say that they have nothing to add. The topic's owner can close it once they all have.

People enter their own leave. While a topic waits only for those who are away, its owner can go ahead with a provisional decision, and they get one catch-up email when they're back. A coordinator sees a grid of who is most often missing from whose conversations, and can list the conversations behind each figure. NOTES.md has the rules in full.

## Trying it
You need Stet, and Node 22.15 or later. Start the server from this folder.

    ADMIN_EMAIL=you@example.com ADMIN_PASSWORD=choose-a-long-one stet run

It's ready when it prints "ready 8080". It saves in data/, and prints each email in place of sending it.

1. **Sign in** at http://127.0.0.1:8080, with that address and password. You're called "Admin" until you change that under "Your account".
2. **Invite a colleague,** which is the only way to join. Under "People", press "Invite someone", enter Bo and bo@example.com, and press "Invite". The server prints his invitation, with a link.
3. **Sign in as Bo** in a private window. Open that link, enter a password such as another-long-one, and press "Set password". Then press "Sign in with it", and sign in as bo@example.com.
4. **Start a topic** in your own window. Under "Board", press "New topic", and enter the title Desks. Type Bo under "Who else does it concern?", pick him from the list, and press "Start the topic".
5. **Report a lunch that Bo missed.** Press "Post a recap", write what was said, leave Bo unticked, and press "Post the recap". The topic now says "Waiting for Bo.", and you can't close it.
6. **Respond as Bo.** His board has Desks under "Your turn". Open it, write a reply, and press "Reply".
7. **Close the topic.** Reload your own window, press "Close the topic", write what was decided, and press "Record it and close". If you don't reload, your first press is stopped, in case you hadn't noticed his reply.

"Who's missing" now says "Bo missed 1 of 1 conversation with Admin". Press Ctrl-C to stop the server.

## Limits
- **An owner may close a topic, or take people off it, before its first recap.** So they can take someone off, post the recap and close. That person is emailed, but can't rejoin a closed topic.
- **Adding someone to a private topic by mistake can't be undone** by its owner, once it has a recap. That person can read it until they step off.
- **A silent joiner holds a topic open.** Any colleague can join an open public topic. If they missed a recap there and say nothing, its owner can neither close it nor take them off.
- **Taking a disabled colleague's name blocks their return.** Their account can't be enabled, even by an admin, until whoever took the name changes it.
- **Coordinators are trusted to say who has left.** One could disable a member who hasn't, and so take over their topic for good, or have one closed without them until they're enabled.
- **There's no limit on how much a colleague posts,** and nothing can be deleted. A script with one member's password can fill a 512 MB server in half a minute, and it then needs more memory before anyone can post or load the board.
- **The grid counts private topics.** By comparing it from day to day, a coordinator can tell who was at such a conversation and who missed it, though not what was said. A figure's list has no line for one unless its reader is on the topic, so it can be shorter than the figure, and then says by how many.
- **It's for a team, and not a whole company,** since the board, the grid and its lists read every topic.
- **Leave goes by the date in UTC.** Someone far from that zone becomes away, and comes back, some hours before or after their own midnight.
- **Leave is taken on trust.** Anyone can enter it for past days, which takes what they missed then out of the grid's figures. The grid counts those apart, and its lists leave them out, so a coordinator can work out some of those days.
- **An email can arrive twice,** if the server stops just as the relay takes it. That includes a catch-up.
- **Look-alike letters make a different name.** "Ann" with a Cyrillic "А" is accepted beside "Ann".

These four are bugs that haven't been fixed.
- **On a phone, a name of about 40 characters hides the grid's figures,** in every row.
- **Two invisible characters make a different name.** "Ann" followed by U+2800 or U+FFFC is accepted beside "Ann", and looks the same.
- **Some changes of spacing or case make a different name.** "MaryAnn" is accepted beside "Mary Ann", and "IŞIK" beside "Işık".
- **With a slow mail relay, someone can get mail from while they were disabled or had emails off.** That happens to mail that's still queued when they're enabled, or turn emails on again.

## What's proved, and what's only tested
A proof covers every input, and a test covers just those that it tries. To run both, use `stet prove --thorough` and then `stet test --thorough --scripts`. The slowest proofs are kept in proofs/, and some tests need Chromium.

### What's proved of the server
- **A topic never closes over someone's turn.** It waits for just those on it who haven't responded since a recap that they missed, even if they're away or there's a provisional decision. A response never covers a recap that its sender's screen hadn't shown.
- **Nobody acts for anyone else.** A post is saved in its sender's name, and only you can change your leave. Only a coordinator or an admin changes another person's details.
- **The record stays.** No post or earlier wording is ever changed or removed. A topic's history has each change to its owner, people, wording or closed state, and no change of owner, people or closed state that didn't happen.
- **Only its owner closes or rewords a topic,** and it always concerns them. It changes hands only if they hand it over, or have left and someone on it takes it.
- **Nobody is dropped to get past their turn.** Nobody steps off in their turn, and after a recap, others can only take off someone who has left. If that person is enabled again, each topic that owed them a turn is open and waiting for them.
- **Five kinds of call are accepted just when NOTES.md says.** They're correcting a tick, responding, closing, deciding provisionally and adding leave. A reminder is only recorded if there's someone to remind.
- **Leave adds up.** Nobody's spells overlap, and the server's "Away until" date is the last day of their unbroken run, just while they're away.
- **A private topic stays private.** Only its owner adds people, apart from someone who is put back when they're enabled, and only those on it can be ticked. Anyone else gets only the recaps that ticked them, and if there are none, its link answers as if it didn't exist. Its other words make no difference to their board, search, grid, lists or topic screens, or to anyone's catch-up.
- **A figure's list has only conversations that the figure counts as missed,** in topics that its reader may read. The server finds all of those, and the grid's counting leaves none out.

Two more rules aren't proved, but are checked at every save. Nobody is given a current colleague's name, and whoever comes back to the team, by any route, is put back on their topics.

### What the proofs leave out
- They trust Stet's libraries to say who is calling and to store rows. They're about the changes that this version makes, and not what an earlier one saved.
- They say nothing of timing, a failed disk or a panic, except that a correction can't panic outside Stet's store.
- The privacy proofs don't cover the answer to a change, which events a catch-up tells of, or other mail, beyond the function that hides a private title. A new query needs its own proof.
- That a private topic exists isn't a proved secret. The grid and its lists count its conversations, and ids begin with a counter. Someone who has stepped off can tell how many entries came before a recap that ticked them.

### What's only tested
- **What's saved.** Tests check that ticks, days and words are saved as entered, and each recap with the people whom its topic then concerned. They also check how the server tells that a topic has a recap, and that "has left" follows a disabled account.
- **The other calls.** Tests check when each is accepted, including enabling an account. They check that enabling puts nobody on a private topic that they were never on, stepped off, or were taken off before its first recap.
- **The rest of privacy.** Tests check that every call asks for permission, that no other route tells what a private topic says, and that a member's board gives no sign of one that they aren't on. They check just what's shown to someone who has stepped off. They also check that members and visitors can't see the grid, its lists or email addresses, and that nobody is sent any other date of someone's leave.
- **What's shown.** Tests check the turns on the board and on a topic's screen, the search, the history and "Going ahead for now". They check the grid's figures, where its periods start, and that a list shows each line once, in order and with the right details.
- **Everything on the page** is only tested, including NOTES.md's rules 11 to 13. So are the mail, accounts, races, lost replies, crashes and restarts.

Besides examples, the tests compare random runs of the server with a plain model in src/model.tests. Those runs leave out reminders, and read only a list's first page. test/large_team.py runs the built server with 50 people, over 1,000 topics and over 3,200 recaps.

## Reading the code
Start at src/topic.stet, which works out whose turn it is, and src/spells.stet, which works out who is on leave. src/state.stet has the saved data and lists its rules, and src/access.stet says who may do what. src/absences.stet says what counts as missed, for both the grid and its lists. src/notices.stet and src/catch_ups.stet decide who is emailed, and when, and src/topic_mail.stet sends their mail. Most other files in src/ export what the screens in site/src/ call. The proved claims are beside the code that they're about, or in the *_claims.stet files.

While you work on it, `stet run --watch` applies each edit, and serves the page at http://127.0.0.1:8081. The links in its mail still say 8080, so change that by hand.

The page uses Stet's look, data_table, icons, avatar, dialog, toasts, tabs, menus, tooltips, relative_time and combobox. A recap's ticks are checkboxes and not a MultiSelect, so that the writer sees who is left unticked. Someone's few spells of leave are a plain list and not a data_table, since there's nothing to sort or filter. It leaves out shortcuts, since no action is frequent enough to learn a key for.

## Putting it online
Stet's pages are experimental, and have been tried mostly in Chromium.

Run `stet release --verify --target x86_64-linux-gnu`, which proves and tests the program and writes the server to out/main. For a hosting service, then run `stet deploy docker`, which adds a Dockerfile and out/backup. That command and `--verify` need tools that some copies of Stet leave out, but out/main is written without them.

Ship everything in out/, and start out/main with these settings.
- HOST=0.0.0.0 serves other machines, and PORT is 8080 by default. HOSTS lists the names that people call it by, separated by commas, such as notes.example.com or a router's nas.lan or nas.fritz.box. The server refuses any other, apart from an address or a local name such as localhost.
- STET_BEHIND_PROXY=https says that a proxy in front of it handles TLS. With no proxy, as on a local network, set it to `none`. Passwords and cookies then travel unencrypted.
- DATA is the folder that it saves in, which has to be on a disk that lasts. After the first start, set DATA_THERE=1, so that it won't start empty if that disk is missing. Back it up with `out/backup --from FOLDER --to NEW_FOLDER`, and never with cp. Keep backups on another machine, since nothing else has a copy.
- ADMIN_EMAIL and ADMIN_PASSWORD add an admin. Use an address that's yours, since its mail can reset the password. If no admin can sign in, a new address adds another.
- SMTP is the mail relay's HOST:PORT, and SMTP_LOGIN is user:password@HOST if it needs a login. MAIL_FROM is the sender's address, and SITE_URL is where a mail's links lead. With SMTP=log, it prints each email instead.
