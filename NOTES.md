# Notes

## Open questions
There are none.

## Rules that must always hold
1. A topic is never closed while someone it concerns has yet to respond after the latest recap that they missed, however recently that was posted.
2. Nobody can reply, say "nothing to add" or post anything else in another person's name. That includes owners, coordinators and admins.
3. Anyone who was ticked as present can say that they weren't there, and nobody else can say it for them.
4. Recaps, responses and decisions, provisional or final, are never edited or removed, so what people answered is what stays on the record.
5. Only its owner can close a topic, or change its title or background.
6. Once a topic has a recap, nobody can be taken off it by someone else, unless they've left the team.
7. A topic only changes hands if its owner hands it over, or has left the team and someone it concerns takes it over.
8. A private topic stays private. Anyone whom it doesn't concern can read nothing of it but the recaps that ticked them.
9. Only coordinators and admins see the grid, the lists behind its figures, and people's email addresses.
10. A topic always concerns its owner.
11. Nobody steps off a topic while it's their turn.
12. Every change to a topic's owner, people, wording or closed state shows in its history.
13. Being disabled and enabled again never costs anyone a turn that they were owed.
14. Every wording that a topic has stays on its record.
15. Only I can say when I'm away.
16. Being away never costs me a turn. No topic closes without me, whatever was decided provisionally.
17. Only its owner can post a topic's provisional decision, and never while it's waiting for someone who isn't away.
18. A figure's list never has a conversation that the figure doesn't count as missed.
19. Only its button starts a topic or posts a recap.
20. A recap is saved with just the people whom its form showed as there.
21. Every row of the grid can be reached.
22. A figure's list has no line from a private topic that its reader isn't on, even for a recap that ticked them.

| Who | May |
|-|-|
| A visitor | Sign in, or reset their password |
| Any colleague | Start a topic. Read any that isn't private, and add themselves while it's open. Correct a tick of their own. Add, change and remove their own leave |
| Someone a topic concerns | Post a recap, reply, say that they have nothing to add when it's their turn, and step off when it isn't. Take it over if its owner has left |
| A topic's owner | Also edit, close, reopen and hand over the topic, add people, take them off as rule 6 allows, send a reminder, and post a provisional decision. They have to hand it over before they step off |
| A coordinator | Also see the grid and its lists, and invite, disable and enable members. They're trusted to say who has left, and their role gives them no other say in people's topics |
| An admin | Also give out roles |

## Other rules
- The whole team may read a topic, unless it was started as private. So people join by invitation only.
- Someone who is added late owes an answer to the earlier recaps that they missed. The grid doesn't count those, since nobody knew to ask them along.
- A wrong tick can be corrected after the topic has closed. If that leaves the person owed a turn, the topic opens again.
- Once someone's account is disabled, an owner can take them off a topic. The topic shows that, and it isn't counted as their answer.
- "Latest" goes by when a recap was posted, and not by the day of the conversation.
- One response covers every recap before it. Posting a recap isn't a response.
- A response is refused unless the person's screen had shown every recap, and which was the latest that they missed. It still counts if they later correct a tick in one of those recaps. Closing, reopening or a provisional decision is refused if anything has happened that the owner's screen hadn't shown.
- Enabling an account puts that person back on each topic that someone else took them off after its first recap, unless they've been on it since. That includes closed and private topics, and whoever enables them learns nothing of those that they can't read. Recaps posted meanwhile count toward their turn, but not in the grid, and a closed topic opens again just if they're owed one. The history shows the return and any reopening in the enabler's name, and the emails are those for being added and for a reopening. A topic that was taken over stays with its new owner. Enabling an account that isn't disabled changes nothing.
- Once someone is enabled again, the grid counts the recaps that they missed while disabled, in topics that they weren't taken off.
- Someone who is enabled again gets none of the emails that they missed while disabled, unless a slow relay has left them queued.
- Inviting an address that's already invited replaces that account's name and role, with no warning, and it stays on its topics. Disabling someone who is only invited ends their link, so once they're enabled they have to be invited again.
- Withdrawing an invitation removes its account, so a second one makes a new colleague, whom owners have to add.
- An owner can reword an open topic at any time. Nobody is asked again or emailed. The edit shows the title and background that it replaced to those who may read the whole topic, unless it was saved before those were kept. The search uses only the current wording and the posts.
- A recap's day can't be over a year ago, or still to come in every time zone. So it can be tomorrow in the last 14 hours of a day in UTC. It needs at least one tick, and its writer needn't be ticked. Any colleague can be ticked, but in a private topic only those it concerns. Its form keeps what was entered if it's closed, until the writer leaves the topic's screen, apart from a name that's only typed.
- Someone who is picked in a recap's form, and then comes onto the topic, shows once, as a ticked box, whether the form was open or put aside. Unticking it gives them a turn. If someone whom the writer ticked comes off the topic, their box goes, and they aren't saved as there unless they're picked.
- Wherever a recap's form names someone who has left, it adds "(has left)", also for a screen reader. If they're on the topic, they can still be ticked. Someone who leaves after being picked is marked in the same way in any form, which is refused until their name is removed.
- Someone who is no longer on a private topic gets the recaps that ticked them at its link, under the heading "A private topic". Each has its writer, day, place, words and ticks as posted, and they can correct their own tick and see that they have. The topic isn't on their board or in their search, and any other call is refused as if it didn't exist. Mail about it that's still unsent is dropped, unless it says that they were ticked or taken off.
- In the grid, a conversation is everyone's who was there, and not just its writer's or the topic's owner's. The grid goes by the day of each conversation, and its periods start by the date in UTC. It counts private topics, without their words, and leaves people who have left out of all its figures.
- Nobody can choose, or be invited under, a current colleague's name, since people are ticked by name. Extra spaces don't make a name different, and nor do most changes of case or most invisible characters. README.md's limits have the exceptions. A leaver's name is free, and old posts show their author's name as it is today. An admin whom the settings add is called "Admin", or "Admin 2" and so on if that's taken.
- People are emailed when they're listed, taken off, ticked, handed a topic or owed a turn, and when a topic closes, reopens or gets a provisional decision. An owner is also told when everyone has been heard. Nobody is emailed about their own action, while they're away, or once they've left. Anyone can turn these off, and none has a private topic's title.
- An email that the relay hasn't taken after three days is dropped. That includes a catch-up.
- An owner can send one reminder on a topic in 24 hours, if it's waiting for someone else who is on the team and isn't away. It skips those who are.
- Closing takes a written decision. Until a topic has a recap, its owner can close it, or take anyone off it, at any time.
- A spell of leave has a first and a last day, both included, and may be past or future. It's refused if it ends before it starts, or overlaps another of theirs. Someone is away if today, in UTC, is in one of their spells and their account isn't disabled.
- While someone is away, "Away until" and the last day of their unbroken run of leave go with their name in a topic's people, in whom it's waiting for, in the recap form and wherever people are picked. Nobody else is sent any other date of theirs.
- Leave ends no turn, and lets nobody take that person off a topic or take theirs over. They can do all that they could before.
- An owner can post a written provisional decision just when their open topic is waiting, and only for other people who are away. It's searched, and is as private as its topic. It's nobody's response, and starts no turn. Until the next recap or closing, the topic's card says "Going ahead for now", and its screen has the latest one at the top.
- When someone's leave runs out, or a change of theirs means that they're no longer away, they get one catch-up email within the hour, or once the server is running again. If they're away again by then, it waits for that leave to end. There's none if it would be empty, if their emails are off, if they're disabled, or for a spell that was entered after it ended.
- Someone who is disabled and enabled again within one run of leave still gets a catch-up when it ends. It has nothing from while they were disabled, unless a slow relay has left that queued.
- A catch-up lists the topics that are waiting for their response, and then the others that they'd have been emailed about, even if they've since dealt with them. Each comes once, with its link and what happened. It leaves out what happened while their emails were off, with the same exception. A private topic has no title there, and of one that they're no longer on it says only that they were ticked or taken off, with a link to the topic only for a tick.
- In the grid, a conversation that someone missed on a day of their leave counts neither as missed nor among their chances, in any figure. Their row says how many those were, though a coordinator can work out some days of leave from that, and it stays even if that's all of them. Being present counts as usual, and changes to leave apply to earlier recaps too.
- Under its table, the grid always says how many rows there are, and offers their pages.
- Choosing a figure in the grid, by mouse or keyboard, lists the conversations that it counts as missed in the chosen period. A cell lists those at which its column's colleague was there, and each of the widest gaps opens its cell's list. A figure with nothing missed opens nothing. Leaving a list returns to the grid, with the same period.
- A list is headed by its figure in words. Each line has the conversation's day with its weekday, its place, its topic's current title as a link, and who was there after corrections, including anyone who has since left. Closed topics are listed as open ones are. The latest day comes first, and within a day the recap that was posted last, by the server's clock. There are 20 lines to a page.
- A list's heading still counts the conversations that rule 22 leaves out, and it says how many they are.
- Enter in a field of a new topic or a recap sends nothing, and loses nothing. It picks a name that's offered, and starts a new line in the background or the recap's words. In other forms, Enter in a one-line field sends the form.
- A new topic, a recap or "Add people" isn't sent while its field for picking people has text that hasn't been picked, even a colleague's whole name. The form stays filled in, and says beside that field to pick the name or clear it. Spaces alone count as no text.
- Where a topic says whom it's waiting for, the reader is "you".
- There's no limit on how much a colleague posts.
