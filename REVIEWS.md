# Reviews

## 2027-01-08, at 2f3b290
I ran the built server, with its page in Chromium, and a few scenes. I found three bugs, and no way to close a topic over someone's turn or to read a private topic's words.

These held up:
- **Two callers and restarts.** 150 races of a close with a recap, half of them with a correction too. A killed server, an outage while a recap was being sent, and a recap or a closing that arrived during typing.
- **The grid's lists.** Paging, Back, a reload, made-up addresses, a reader who is demoted meanwhile, a phone's size and another time zone.
- **Odd input.** Leave in the years 0 and 9999, blank titles, line breaks in a mail's subject, and accents and Japanese in the search. Inviting an address that's disabled or in use, and a member's address as ADMIN_EMAIL.
- **Mail.** A relay that refuses one recipient, and one that's down while someone is disabled and enabled.
- **Size.** With 1,000 recaps in a topic of 51 people, posting, the topic, the board and the grid each took under half a second.

### Bugs
1. **The grid can leave people out, with no sign that it has.**
   - *Input:* Ann posts a recap held 60 days ago in a topic of 30 people, and one held today in a topic of 20 of them. Both tick only her. A coordinator opens the 90-day grid, sets "Rows per page" to 10, and chooses "30 days".
   - *Right:* All 20 rows, or a way to reach them, since the spec's grid is to show who is missing.
   - *Seen:* Ten rows, with no page numbers, no count and no "Rows per page". Nine people who missed the conversation aren't shown. If the coordinator was on page 2, it's the first ten rows that are gone, which are the ones with the most misses. A reload brings them back.
2. **The recap form says that someone will be asked to respond, and then saves them as present.**
   - *Input:* Ann's public topic concerns her and Bo. She writes a recap, picks Dee under "Was anyone else there?" and presses Cancel. She adds Dee to the topic, opens the form again and posts it. The same happens if Dee joins while the form is open.
   - *Right:* What the form says is what's saved, since the writer relies on it to see who gets a turn. Either Dee is shown as ticked, or she's asked.
   - *Seen:* Dee's box is unticked, and the form says "Bo and Dee will be asked to respond", though her name is still in the picker below. The recap has Ann and Dee as present, and the topic waits only for Bo.
3. **A member can take a colleague's name by adding a character that can't be seen.**
   - *Input:* While Ann is on the team, Bo changes his name to "Ann" followed by U+2800, and Cy changes his to "Ann" followed by U+FFFC. Each replies in her topic.
   - *Right:* Both names are refused. NOTES.md says that invisible characters don't make a name different, and rule 2 that nobody posts in another's name. README.md's limit is only for look-alike letters.
   - *Seen:* Both are accepted. Chromium shows their replies as by "Ann", and lists three people called "Ann", whose avatars differ only in color. A name of U+2800 alone is accepted too.

### For the owner to decide
README.md or NOTES.md names each of these, and I saw each happen.
- **An owner can shut someone out.** Ann took Cy off before the first recap, posted it and closed. Cy got no turn, and couldn't rejoin.
- **A coordinator can take a topic for good.** Coco, who was on Ann's private topic, disabled Ann, took it over and enabled her again.
- **A coordinator can tell who is in a private topic.** One recap there showed Coco that Ann and Bo had met without Cy. Its list had no line, so it's also shorter than the ticket asks.
- **A coordinator can tell days of leave.** Cy missed three days' conversations, and his list had only the first and the third. He had entered the second as leave afterward, which also lowered his figure.
- **A member can keep a disabled colleague from coming back.** Bo took the name "Cy" while Cy was disabled. Even an admin was then refused when enabling Cy, and Cy's old posts and Bo's had the same name.
- **A look-alike letter gives a member a colleague's name,** as "Ann" with a Cyrillic "А" did.
- **One member can fill the server.** 3,000 private topics took 3 seconds, and 63 MB.

Neither file names these, though an owner might accept them.
- **Mail is dropped if the relay is down for days.** After 80 hours, Cy's catch-up never came.
- **A name that's typed but not picked is dropped.** With "Cy" typed under "Who else does it concern?", the topic started without him, and gave no warning.
- **A recap can be dated tomorrow,** in the last 14 hours of a day in UTC. That allows for offices further east, but NOTES.md says that the day can't be in the future.
- **Recaps from while someone was disabled count as missed in the grid** once they're enabled, unless they had been taken off the topic.
