# Notes

## Open questions
There are none.

## Rules that must always hold
1. A topic is never closed while someone it concerns has yet to respond after the latest recap that they missed. That's so however recently the recap was posted, even if they're away, and whatever was decided provisionally.
2. Nobody speaks for anyone else, not even an owner, a coordinator or an admin. A reply, a "nothing to add" or any other post is always its sender's, and only I can say when I'm away.
3. Anyone who was ticked as present can say that they weren't there, and nobody else can say it for them.
4. A topic's record is only ever added to. Recaps, responses and decisions, provisional or final, are never edited or removed. Every change to its owner, people, wording or closed state shows in its history, and every wording that it has had stays there.
5. Only its owner can close a topic, change its title or background, or post a provisional decision. That decision is never posted while the topic is waiting for someone who isn't away.
6. Nobody loses a turn by coming off a topic. Nobody steps off while it's their turn, and once there's a recap, nobody is taken off by someone else unless they've left the team. Being disabled and enabled again never costs anyone a turn that they were owed.
7. A topic always concerns its owner. It only changes hands if they hand it over, or if they've left the team and someone it concerns takes it over.
8. A private topic stays private. Anyone whom it doesn't concern can read nothing of it but the recaps that ticked them, and a figure's list gives them no line from it, even for those.
9. Only coordinators and admins see the grid, the lists behind its figures, and people's email addresses.
10. A figure's list never has a conversation that the figure doesn't count as missed.
11. Every row of the grid can be reached, though on a phone a long name can hide its figures.
12. Only its button starts a topic or posts a recap.
13. A recap is saved with just the people whom its form showed as there.

## Other rules

### Who may do what
| Who | May |
|-|-|
| A visitor | Sign in, or reset their password |
| Any colleague | Start a topic. Read any that wasn't started as private, and add themselves while it's open. Correct a tick of their own. Add, change and remove their own leave |
| Someone a topic concerns | Post a recap, reply, say that they have nothing to add when it's their turn, and step off when it isn't. Take it over if its owner has left |
| A topic's owner | Also edit, close, reopen and hand over the topic, add people, take them off as rule 6 allows, send a reminder, and post a provisional decision. They have to hand it over before they step off |
| A coordinator | Also see the grid and its lists, and invite, disable and enable members. They're trusted to say who has left, and their role gives them no other say in people's topics |
| An admin | Also give out roles, and demote or disable another admin |

### Turns and decisions
- "Latest" goes by when a recap was posted, and not by the day of the conversation. One response covers every recap before it, and posting a recap isn't a response.
- Someone who is added late owes an answer to the earlier recaps that they missed.
- A wrong tick can be corrected after the topic has closed. If that leaves the person owed a turn, the topic opens again.
- A response is refused unless the person's screen had shown every recap, and which was the latest that they missed. It still counts if they later correct a tick in one of those recaps.
- Closing takes a written decision. Closing, reopening or a provisional decision is refused if anything has happened that the owner's screen hadn't shown.
- An owner can post a written provisional decision just when their open topic is waiting, and only for other people who are away. It's nobody's response, and starts no turn. Until the next recap or closing, the topic's card says "Going ahead for now", and its screen has the latest one at the top.
- An owner can reword an open topic at any time, and nobody is asked again or emailed. The edit shows the title and background that it replaced, unless it was saved before those were kept.
- A search looks for its words in a topic's current title and background, and in its recaps, replies and decisions, provisional or final. Only the first 200 bytes of a search count.
- Where a topic says whom it's waiting for, the reader is "you".

### Recaps and forms
- A recap's day can't be over a year ago, or still to come in every time zone. So it can be tomorrow in the last 14 hours of a day in UTC.
- A recap needs at least one tick, and its writer needn't be ticked. Anyone whom the topic concerns can be ticked, even if they've left, and in a public topic so can any current colleague.
- A recap's form keeps what was entered if it's closed, until the writer leaves the topic's screen, apart from a name that's only typed.
- Someone who is picked in a recap's form, and then comes onto the topic, shows once, as a ticked box. If someone whom the writer ticked comes off the topic, their box goes, and they aren't saved as there unless they're picked.
- Wherever a recap's form names someone who has left, it adds "(has left)", also for a screen reader. Someone who leaves after being picked is marked in the same way in any form, which is refused until their name is removed.
- Enter in a field of a new topic or a recap loses nothing. It picks a name that's offered, and starts a new line in the background or the recap's words.
- A new topic, a recap or "Add people" isn't sent while its field for picking people has text that hasn't been picked, even a colleague's whole name. The form stays filled in, and says beside that field to pick the name or clear it. Spaces alone count as no text.

### Someone who is no longer on a private topic
- At its link they get the recaps that ticked them, under the heading "A private topic". Each has its writer, day, place, words and ticks as posted, and they can correct their own tick and see that they have. The topic isn't on their board or in their search, and any other call is refused as if it didn't exist.
- Their mail about it, including a catch-up or mail that was still unsent, says only that they were ticked or taken off. It links to the topic only for a tick.

### Names and accounts
- Nobody can choose, or be invited under, a current colleague's name, since people are ticked by name. Extra spaces don't make a name different, and nor do most changes of case or most invisible characters. README.md's limits have the exceptions.
- A leaver's name is free, and old posts show their author's name as it is today. An admin whom the settings add is called "Admin", or "Admin 2" and so on if that's taken.
- Inviting an address that's already invited replaces that account's name and role, with no warning, and it stays on its topics. Withdrawing an invitation removes its account, so a second one makes a new colleague, whom owners have to add. Disabling someone who is only invited ends their link, so once they're enabled they have to be invited again.
- When an owner takes a disabled colleague off a topic, its history shows that, and it isn't counted as their answer.
- Enabling a disabled account puts that person back on each topic that someone else took them off after its first recap, unless they've been on it since. That includes closed and private topics, and whoever enables them learns nothing of those that they can't read. Recaps posted meanwhile count toward their turn, and a closed topic opens again just if they're owed one. The history shows the return and any reopening in the enabler's name, and the emails are those for being added and for a reopening.

### Leave
- A spell of leave has a first and a last day, both included, and may be past or future. It's refused if it ends before it starts, or overlaps another of theirs. Someone is away if today is in one of their spells and their account isn't disabled.
- While someone is away, "Away until" and the last day of their unbroken run of leave go with their name in a topic's people, in whom it's waiting for, in the recap form and wherever people are picked. Nobody else is sent any other date of theirs.

### Mail
- People are emailed when they're listed, taken off, ticked, handed a topic or owed a turn, and when a topic closes, reopens or gets a provisional decision. An owner is also told when everyone has been heard. Nobody is emailed about their own action, or while they're away. No email has a private topic's title.
- Anyone can turn these emails off. Nobody is told of what happens while theirs are off or they're disabled, either then or later, apart from the bug with a slow relay in README.md's limits.
- An owner can send one reminder on a topic in 24 hours, if it's waiting for someone else who is on the team and isn't away. It skips those who are away.
- When someone's leave runs out, or a change of theirs means that they're no longer away, they get one catch-up email within the hour, or once the server is running again. If they're away again by then, it waits for that leave to end. There's none if it would be empty, for a spell that was entered after it ended, or if their emails are off or they're disabled when it's due.
- A catch-up lists the topics that are waiting for their response, and then the others that they'd have been emailed about, even if they've since dealt with them. Each comes once, with its link and what happened.
- An email that the relay hasn't taken after three days is dropped. That includes a catch-up.

### The grid
- A conversation is everyone's who was there, and not just its writer's or the topic's owner's. The grid goes by the day of each conversation, and its periods start by the date in UTC.
- A conversation only counts for those whom its topic concerned when the recap was posted. So it doesn't count for someone who was added or put back later.
- People who have left are out of all its figures. Once they're enabled again it counts them as before, along with what they missed meanwhile in topics that they stayed on.
- A conversation that someone missed on a day of their leave counts neither as missed nor among their chances, in any figure. Their row says how many those were, and it stays even if that's all of them.
- Under its table, the grid always says how many rows there are, and offers their pages.
- Choosing a figure, by mouse or keyboard, lists the conversations that it counts as missed in the chosen period. A cell lists those at which its column's colleague was there, and each of the widest gaps opens its cell's list. A figure with nothing missed opens nothing. Leaving a list returns to the grid, with the same period.
- A list is headed by its figure in words. Each line has the conversation's day with its weekday, its place, its topic's current title as a link, and who was there after corrections, including anyone who has since left. The latest day comes first, and within a day the recap that was posted last, by the server's clock. There are 20 lines to a page.
