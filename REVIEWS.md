# Reviews
A bug is still open unless it's marked as fixed. The owner has since kept today's answer to each point that was theirs to decide, apart from a name that's typed but not picked, which now stops its form.

## 2027-01-08, at 2f3b290
I ran the built server, with its page in Chromium, and a few scenes. I found three bugs, and no way to close a topic over someone's turn or to read a private topic's words.

These held up:
- **Two callers and restarts.** 150 races of a close with a recap, half of them with a correction too. A killed server, an outage while a recap was being sent, and a recap or a closing that arrived during typing.
- **The grid's lists.** Paging, Back, a reload, made-up addresses, a reader who is demoted meanwhile, a phone's size and another time zone.
- **Odd input.** Leave in the years 0 and 9999, blank titles, line breaks in a mail's subject, and accents and Japanese in the search. Inviting an address that's disabled or in use, and a member's address as ADMIN_EMAIL.
- **Mail.** A relay that refuses one recipient, and one that's down while someone is disabled and enabled.
- **Size.** With 1,000 recaps in a topic of 51 people, posting, the topic, the board and the grid each took under half a second.

### Bugs
1. **The grid can leave people out, with no sign that it has.** Fixed.
   - *Input:* Ann posts a recap held 60 days ago in a topic of 30 people, and one held today in a topic of 20 of them. Both tick only her. A coordinator opens the 90-day grid, sets "Rows per page" to 10, and chooses "30 days".
   - *Right:* All 20 rows, or a way to reach them, since the spec's grid is to show who is missing.
   - *Seen:* Ten rows, with no page numbers, no count and no "Rows per page". Nine people who missed the conversation aren't shown. If the coordinator was on page 2, it's the first ten rows that are gone, which are the ones with the most misses. A reload brings them back.
2. **The recap form says that someone will be asked to respond, and then saves them as present.** Fixed.
   - *Input:* Ann's public topic concerns her and Bo. She writes a recap, picks Dee under "Was anyone else there?" and presses Cancel. She adds Dee to the topic, opens the form again and posts it. The same happens if Dee joins while the form is open.
   - *Right:* What the form says is what's saved, since the writer relies on it to see who gets a turn. Either Dee is shown as ticked, or she's asked.
   - *Seen:* Dee's box is unticked, and the form says "Bo and Dee will be asked to respond", though her name is still in the picker below. The recap has Ann and Dee as present, and the topic waits only for Bo.
3. **A member can take a colleague's name by adding a character that can't be seen.**
   - *Input:* While Ann is on the team, Bo changes his name to "Ann" followed by U+2800, and Cy changes his to "Ann" followed by U+FFFC. Each replies in her topic.
   - *Right:* Both names are refused. NOTES.md says that invisible characters don't make a name different, and rule 2 that nobody posts in another's name. README.md's limit is only for look-alike letters.
   - *Seen:* Both are accepted. Chromium shows their replies as by "Ann", and lists three people called "Ann", whose avatars differ only in color. A name of U+2800 alone is accepted too.

### For the owner to decide
README.md or NOTES.md names each of these, and I saw each happen.
- **An owner can shut someone out.** Ann took Cy off before the first recap, posted it and closed. Cy got no turn, and couldn't rejoin.
- **A coordinator can take a topic for good.** Coco, who was on Ann's private topic, disabled Ann, took it over and enabled her again.
- **A coordinator can tell who is in a private topic.** One recap there showed Coco that Ann and Bo had met without Cy. Its list had no line, so it's also shorter than the ticket asks.
- **A coordinator can tell days of leave.** Cy missed three days' conversations, and his list had only the first and the third. He had entered the second as leave afterward, which also lowered his figure.
- **A member can keep a disabled colleague from coming back.** Bo took the name "Cy" while Cy was disabled. Even an admin was then refused when enabling Cy, and Cy's old posts and Bo's had the same name.
- **A look-alike letter gives a member a colleague's name,** as "Ann" with a Cyrillic "А" did.
- **One member can fill the server.** 3,000 private topics took 3 seconds, and 63 MB.

Neither file names these, though an owner might accept them.
- **Mail is dropped if the relay is down for days.** After 80 hours, Cy's catch-up never came.
- **A name that's typed but not picked is dropped.** With "Cy" typed under "Who else does it concern?", the topic started without him, and gave no warning.
- **A recap can be dated tomorrow,** in the last 14 hours of a day in UTC. That allows for offices further east, but NOTES.md says that the day can't be in the future.
- **Recaps from while someone was disabled count as missed in the grid** once they're enabled, unless they had been taken off the topic.

## 2027-01-08, a second review, at befdc96
I ran the built server with a mail relay of my own, and its page in Chromium, looking where the review above hadn't. I found five more bugs. None closes a topic over someone's turn, or opens a topic that was saved as private. The code hasn't changed since that review, and I didn't retry its three.

These held up:
- **Saved data.** An upgrade from the release before bed4961, with a mail still queued and a turn to give back. A second server on the same folder was refused. With its log cut short, the server started without the last topics, and logged that the file was torn.
- **Accounts.** 60 races of two admins demoting each other always left one. A coordinator couldn't withdraw or reinvite an invited admin, and a restart didn't bring back a disabled one. About 2,000 names with controls and odd spaces caused no server error.
- **Forms.** A reload, Back and a closed tab never brought back a new topic's words without its "Keep it private". Also a session that ended in the middle of a recap, an edit from two tabs, a hand-over while Close was open, and the forms for leave and passwords.
- **Odd text.** Markup in titles, posts and addresses, emoji and encoded words in a mail's subject, international email addresses, and curly quotes and wide spaces in the search.
- **Size.** With 1,000 topics and 30 people's boards open, a new topic reached them all in about half a second, and 29 replies sent together were all saved. A search of 3,000 recaps of full length took at most 0.4 seconds.

### Bugs
1. **Enter on a mistyped name publishes a topic before its writer has reached "Keep it private".** Fixed.
   - *Input:* Ann fills in "New topic" from the top, with the title "Complaint about Dee". Under "Who else does it concern?" she types "Bp" for "Bo" and presses Enter, which is how a name is picked.
   - *Right:* The form stays open, since it has just said "Nobody else has that name." The box for privacy comes after that field, and a topic can't be deleted or made private later.
   - *Seen:* The topic is started at once, as public, and Dee finds it on her board. In the recap form, Enter on an unmatched name under "Was anyone else there?" posts the recap as it stands. The review above saw a typed name dropped, but here nobody pressed the form's button.
2. **The recap form offers someone who has left and a current colleague as the same person.** Fixed.
   - *Input:* An admin invites Eve at a mistyped address, and Ann lists her on a topic. The admin withdraws that invitation and invites Eve properly, and Ann adds her. After a lunch with Eve, Ann opens the recap form and ticks the first "Eve".
   - *Right:* The form shows which one has left, as the topic's list of people does. NOTES.md keeps names apart "since people are ticked by name".
   - *Seen:* Two boxes with the same name and avatar, and "Bo, Eve, and Eve will be asked to respond". The first is the withdrawn account. The recap has Eve under both "There" and "Missed it". The real Eve is emailed that it's her turn, and the grid has her missing 1 of 1, which nobody can correct.
3. **On a phone, one long name hides the grid's figures for everyone.**
   - *Input:* A colleague called "María de los Ángeles Fernández de Córdoba" has a row in the grid. A coordinator opens it on a screen 360 pixels wide.
   - *Right:* The figures can be read and chosen, at least by scrolling sideways. Names may have 100 characters, and this has 41.
   - *Seen:* The names fill the table's width and stay put as it scrolls, so no figure in any row can be seen or tapped. At 390 pixels only a sliver is left. With "Venkata Subramanian Ramakrishnan", at 360, the last column's figures stay hidden when it's scrolled to the end. The three widest gaps still show.
4. **If the relay is slow, someone who is enabled again gets the emails from while they were disabled.**
   - *Input:* Ann's topic concerns ten others and then Cy. The relay takes connections, but doesn't answer yet. Cy is disabled, and Ann posts a recap that ticks everyone, and closes the topic. Five seconds later Cy is enabled, and then the relay answers.
   - *Right:* No mail to Cy. NOTES.md says that he "gets none of the emails that they missed while disabled".
   - *Seen:* He gets "Ticked as present" and "Decided". With one other person in place of ten, he gets neither. Likewise, if he has his emails off in place of being disabled, and then turns them on and enters leave, his catch-up tells of both. NOTES.md says that it leaves those out.
5. **Some names that differ only in spacing or case are accepted side by side.**
   - *Input:* Bo is called "田中 太郎", "Mary Ann" or "Işık". Cy changes his name to "田中太郎", "MaryAnn" or "IŞIK".
   - *Right:* Each is refused, since NOTES.md says that case and spacing don't make a name different.
   - *Seen:* All three are accepted. They can be told apart on the screen, so this is milder than the third bug of the review above.

### For the owner to decide
NOTES.md's rules allow each of these, and I saw each happen.
- **Someone who is added to a private topic by mistake can't be taken off,** once it has a recap. Ann added Cy to "Pay", was refused when she tried to undo it, and he read what she posted next.
- **Any colleague can hold a public topic open.** Coco joined one that was ready to close, and said nothing. Ann could neither close it nor take her off.
- **Someone can be ticked for a day of their leave, and the topic closed at once.** Bo was away for two weeks, and Ann ticked him and closed. He can correct that, but no mail is due to him until he's back.
- **With emails off, a wrong tick is easy to miss.** After Ann ticked Bo and closed, the topic was neither under his "Your turn" nor under "Concerning you".

Neither file names these.
- **Inviting an address that's already invited replaces its name and role, with no warning.** Dee was invited as a coordinator, and put on a private topic. Inviting "Zed" at her address as a member made that account Zed, a member, still on the topic.
- **Disabling and enabling an invitee ends their link.** "Forgot your password?" then sends them nothing, so they have to be invited again.
