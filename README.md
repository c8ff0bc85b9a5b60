# What Was Said at Lunch

A discussion board for a hybrid team. After a conversation in the office, someone posts a recap and ticks who was there. Everyone else whom the topic concerns is asked to reply or to say that they have nothing to add, and its owner can close it once they all have. People enter their own leave. While a topic waits only for those who are away, its owner can go ahead for now with a provisional decision, and they get one catch-up email when they're back. A coordinator sees a grid of who is most often missing from whose conversations, and can choose a figure to list the conversations behind it. NOTES.md has the rules, and who may do what.

## Starting it

    ADMIN_EMAIL=you@example.com ADMIN_PASSWORD=choose-a-long-one stet run --watch

That needs Node 22.15 or later. Open http://127.0.0.1:8081, sign in, set your name under "Your account", and invite the team under "People". Nobody can join without an invitation. `stet run` prints each mail, with its link, and so does a built server if you set SMTP=log. Admins give out roles, and can demote or disable each other.

To check it, run `stet prove --thorough` and `stet test --thorough --scripts`. A few of the proofs take a long search, whose results are kept in proofs/. The tests of keys and touch need Chromium.

## Limits
- **An owner may close a topic, or take people off it, before its first recap.** So they can take someone off, post the recap and close. That person is emailed, but can't rejoin a closed topic.
- **Adding someone to a private topic by mistake can't be undone** by its owner, once it has a recap. That person can read it until they step off.
- **A silent joiner holds a topic open.** Any colleague can join an open public topic. If they missed a recap there and say nothing, its owner can neither close it nor take them off.
- **Taking a disabled colleague's name blocks their return.** Their account can't be enabled, even by an admin, until whoever took the name changes it.
- **There's no limit on how much a colleague posts,** and nothing can be deleted. A script with one member's password can fill a 512 MB server in half a minute, and it then needs more memory before anyone can post or load the board.
- **The grid counts private topics.** By comparing it from day to day, a coordinator can tell who was at such a conversation and who missed it, though not what was said. A figure's list has no line for one unless its reader is on the topic, so it can be shorter than the figure, and then says by how many.
- **Leave goes by the date in UTC.** Someone far from that zone becomes away, and comes back, some hours before or after their own midnight.
- **Leave is taken on trust.** Anyone can enter it for past days, which takes what they missed then out of the grid's figures. The grid counts those apart, and its lists leave them out, so a coordinator can work out some of those days.
- **An email can arrive twice,** if the server stops just as the relay takes it. That includes a catch-up.
- **Look-alike letters make a different name.** "Ann" with a Cyrillic "А" is accepted beside "Ann".

These four are bugs that haven't been fixed.
- **On a phone, a name of about 40 characters hides the grid's figures,** in every row.
- **Two invisible characters make a different name.** "Ann" followed by U+2800 or U+FFFC is accepted beside "Ann", and looks the same.
- **Some changes of spacing or case make a different name.** "MaryAnn" is accepted beside "Mary Ann", and "IŞIK" beside "Işık".
- **With a slow mail relay, someone can get mail from while they were disabled or had emails off.** That happens to mail that's still queued when they're enabled, or turn emails on again.

## What's proved
These are about the server. "Where the proofs stop", below, has the gaps that they share.

**Every change keeps these** (src/state.stet), and they're also checked at every save.
- A closed topic has had a response from each person it concerns, after every recap that they missed.
- A reply, a "nothing to add" or a correction is only ever saved in the name of whoever sent it.
- Recaps, responses and decisions, provisional or final, are never edited or removed.
- Only its owner can close or reword a topic. It changes hands only if they hand it over, or if they've left and someone it concerns takes it.
- A topic concerns its owner.
- Only a coordinator or an admin changes someone else's details.
- Someone's leave is only ever added, changed or removed by them.
- Only its owner can post a topic's provisional decision, and never while it's waiting for someone who isn't away.
- Nobody steps off while it's their turn. Once a topic has a recap, nobody who is still on the team is taken off it by someone else. Telling whether it has a recap is only tested.
- Each change to a topic's owner, people or closed state is in its saved history, and no entry there tells of one that didn't happen.
- Each rewording is in that history too, saved with the title and background that it replaced, which are never changed or removed.
- A private topic is never made public, and only those it concerns can be ticked in it.
- Only its owner can add people to a private topic, except that enabling an account puts that person back where their seat was kept (see below).

**These calls are accepted just when they should be** (src/recaps.stet, responses.stet, closing.stet, provisional.stet and leave.stet).
- Anyone who is ticked in a recap can correct that, whether the topic is open, closed or private, and whether or not it still concerns them. They then count as absent, and a closed topic opens again just if someone on it is owed a turn.
- Someone an open topic concerns can reply, if their screen showed every recap and which was the latest that they missed. They can say "nothing to add" if it's their turn too. Either ends their turn.
- The owner can close an open topic from an up-to-date screen, once everyone has been heard.
- The owner can post a provisional decision from an up-to-date screen, while their open topic is waiting, and only for other people who are away. It stays open, with the same people, and everyone's turn is as it was.
- Anyone can add a spell of leave, unless it ends before it starts or overlaps another of theirs.

**A response never covers a recap that its sender's screen hadn't shown** (src/responses.stet), even one that ticks them.

**A reminder is only recorded if there's someone to remind** (src/reminders.stet). That's another current colleague who is owed a turn and isn't away.

**Being disabled costs nobody a turn** (src/turn_claims.stet, seating.stet and people.stet). When an owner takes a disabled colleague off a topic that has a recap, that colleague's *seat is kept*.
- Whatever others do to a topic, someone who is owed a turn there stays owed it, and either stays on the topic or has their seat kept.
- Once they're enabled, each such topic concerns them, is open and waits for them. That enabling is accepted is only tested, and it's refused while a colleague has their name.
- Putting them back changes no owner, and no topic that didn't keep their seat. That no other seat is kept is only tested. So it isn't proved that enabling keeps them out of a private topic that they were never on, stepped off, or were taken off before its first recap.

**Being away costs nobody a turn.** The rules above on closing, taking someone off and taking over make no exception for leave or for a provisional decision. Nobody's spells ever overlap (src/spells.stet). The server has an "Away until" date for someone just while they're away, and it's the last day of their unbroken run (src/leave_claims.stet). That the screens show it, and no other date of theirs, is only tested.

**Whose turn it is** (src/turn_claims.stet). A topic waits for just the people whom the spec says it should, an earlier answer never covers a new recap, and nobody else's post counts as your response. That the board and a topic's screen are told the right turns is only tested.

**What a figure's list has** (src/misses.stet, absences.stet and miss_claims.stet). A *miss* is a recap in the period that concerned someone when it was posted, and that they were absent from, after corrections, on a day outside their leave. For a cell, its colleague also has to have been there.
- Each line is one of that figure's misses.
- Every miss is found, in the topics that the reader may read. That each is then shown just once, in order and with the right details, is only tested.
- The grid's counting leaves out no miss. That it counts nothing else, and that the grid shows its count, are only tested. So is the day that a period starts on.

**Who can read a topic** (src/access.stet, thread.stet and privacy_claims.stet). Someone is *off* a private topic if it doesn't concern them, and an *outsider* if they were never ticked in it either.
- Anyone who is signed in can open a topic unless they're off it, whatever their role. An outsider is answered as if it didn't exist. Anyone else who is off it gets only recaps that ticked them.
- For anyone who is off it, its words make no difference to the board, the search, a figure's list or any topic's screen, apart from the words of those recaps. Its *words* are its title, background, earlier wordings and posts, including provisional decisions.
- A figure's list has no line from it for anyone who is off it, even for a recap that ticked them, and no topic's words make any difference to the grid.
- Nothing that others add to its history, such as a correction, a provisional decision or its closing, changes what someone who is off it gets at its link, until they're put back on it.
- A private topic's words make no difference to anyone's catch-up email, even if they're on it.
- If someone who is off it tries to change it, the permission check refuses them as if it didn't exist, unless they're correcting a tick. That every call makes that check is only tested.

### Where the proofs stop
- They trust Stet's libraries to say who is calling, and to store rows. "Has left" means that the app has marked them so. That this follows a disabled account is only tested. A coordinator can disable a member who hasn't really left, and so take over their topic for good, or have one closed without them until they're enabled.
- They go by what was saved. It's only tested that a recap's ticks and day, a post's words and a spell's days are saved as they were entered, and that each recap is saved with the people whom its topic then concerned.
- They're about calls that return, so they say nothing of timing, a failed disk or a panic. A correction alone is also proved not to panic, outside Stet's store.
- The privacy proofs cover a topic's screen, the board, the grid, its lists and the catch-up's text, so a new query needs its own. They don't cover the answer to a change, which events a catch-up tells of, or the other mail, beyond the function that hides a private title.
- That a private topic exists isn't a proved secret. The grid counts its conversations, a figure's list says how many it leaves out, and ids begin with a counter. A recap is sent with its position, so someone who has stepped off can tell how many entries came before it, which they could read at the time.
- None of them covers the page.

## What's only checked at run time
Every save checks these.
- Nobody is given a current colleague's name.
- Whoever comes back to the team, by any route, is on each topic that kept their seat.

## What's only tested
- Just when the other calls are accepted, such as who may post a recap, reopen a topic, add people to a public one, or change or remove a spell. Random runs on a public and a private topic are compared with a plain model (src/model.tests), along with the threads, the board, the grid, the first page of its lists, who gets which email and what each catch-up lists. They add, take off, hand over, take over, reword, disable and enable accounts, change leave, let days pass, go ahead for now, correct any recap and send from out-of-date screens. They leave out reminders, which have examples.
- Just what someone who has stepped off a private topic is shown of each recap that ticked them, and that it isn't listed on their board.
- That no other route tells them or an outsider what a private topic says, that a member's board gives no sign of one, and that members and visitors can't see the grid, its lists or email addresses.
- That nobody is emailed about topics while they're away, when a catch-up is sent, and how long a topic says "Going ahead for now".
- That only its button starts a topic or posts a recap, that no form is sent with a name that's only typed, that a recap is saved with just the people whom its form showed as there, and that every row of the grid can be reached.
- Races, lost replies, crashes and restarts.
- The grid's counts, the board, the search, how a topic's history is shown (including what each edit replaced), the mail, accounts, and everything on the page.
- Its size: 50 people, 1,000 topics and 3,200 recaps, a list of all of those, a topic with 200 edits, a return to 200 closed topics at once, and someone with 1,000 spells of leave whose catch-up lists 1,000 topics. The board, the grid and its lists read every topic, so this is for a team and not a whole company.

## Reading the code
Start at src/topic.stet, which works out whose turn it is, and src/spells.stet, which works out who is on leave. src/state.stet has the saved data and its rules, and src/access.stet says who may do what. src/absences.stet says what counts as missed, for both the grid and its lists. src/notices.stet and src/catch_ups.stet decide who is emailed, and when. Most other files in src/ export what the screens in site/src/ call.

The page uses Stet's look, data_table, icons, avatar, dialog, toasts, tabs, menus, tooltips, relative_time and combobox. A recap's ticks are checkboxes and not a MultiSelect, so that the writer sees who is left unticked. Someone's few spells of leave are a plain list and not a data_table, since there's nothing to sort or filter. It leaves out shortcuts, since no action is frequent enough to learn a key for.

## Putting it online
Stet's pages are experimental, and `stet doc KNOWN.pages` lists their known bugs.

For a hosting service, run `stet release --verify --target x86_64-linux-gnu` and then `stet deploy docker`, which adds a Dockerfile and out/backup. Ship everything in out/, and give it these settings. `stet doc DEPLOY BACKUPS` has the rest.
- HOST=0.0.0.0 serves other machines, and PORT is 8080 by default. HOSTS lists the names that people call it by, separated by commas, such as notes.example.com or a router's nas.lan or nas.fritz.box. The server refuses any other, apart from an address or a local name such as localhost.
- STET_BEHIND_PROXY=https says that a proxy in front of it handles TLS. With no proxy, as on a local network, set it to `none`. Passwords and cookies then travel unencrypted.
- DATA is the folder that it saves in, which has to be on a disk that lasts. After the first start, set DATA_THERE=1, so that it won't start empty if that disk is missing. Back it up with `out/backup --from FOLDER --to NEW_FOLDER`, and never with cp.
- ADMIN_EMAIL and ADMIN_PASSWORD add an admin. Use an address that's yours, since its mail can reset the password. If no admin can sign in, a new address adds another.
- SMTP is the mail relay's HOST:PORT, and SMTP_LOGIN is user:password@HOST if it needs a login. MAIL_FROM is the sender's address, and SITE_URL is where a mail's links lead.
