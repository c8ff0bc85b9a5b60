# Notes

## Open questions
Each has the answer that the app gives today.

- **Should someone who is enabled again get the emails that they missed?** They don't. So if they were wrongly ticked while disabled, or taken off a topic before its first recap, nothing tells them. They can still correct the tick, and a turn that's waiting shows on their board.
- **Should someone who is invited again get their topics back?** They don't. Withdrawing an invitation removes its account, so a second one is for a new colleague, whom owners have to add.

## Rules that must always hold
1. A topic is never closed while someone it concerns has yet to respond after the latest recap that they missed, however recently that was posted.
2. Nobody can reply, say "nothing to add" or post anything else in another person's name. That includes owners, coordinators and admins.
3. Anyone who was ticked as present can say that they weren't there, and nobody else can say it for them.
4. Recaps, responses and decisions are never edited or removed, so what people answered is what stays on the record.
5. Only its owner can close a topic, or change its title or background.
6. Once a topic has a recap, nobody can be taken off it by someone else, unless they've left the team.
7. A topic only changes hands if its owner hands it over, or has left the team and someone it concerns takes it over.
8. A private topic stays private. Anyone whom it doesn't concern can read nothing of it but the recaps that ticked them.
9. Only coordinators and admins see the grid and people's email addresses.
10. A topic always concerns its owner.
11. Nobody steps off a topic while it's their turn.
12. Every change to a topic's owner, people, wording or closed state shows in its history.
13. Being disabled and enabled again never costs anyone a turn that they were owed.
14. Every wording that a topic has stays on its record.

| Who | May |
|-|-|
| A visitor | Sign in, or reset their password |
| Any colleague | Start a topic. Read any that isn't private, and add themselves while it's open. Correct a tick of their own |
| Someone a topic concerns | Post a recap, reply, say that they have nothing to add when it's their turn, and step off when it isn't. Take it over if its owner has left |
| A topic's owner | Also edit, close, reopen and hand over the topic, add people, take them off as rule 6 allows, and send a reminder. They have to hand it over before they step off |
| A coordinator | Also see the grid, and invite, disable and enable members. They're trusted to say who has left, and their role gives them no other say in people's topics |
| An admin | Also give out roles |

## Other rules
- The whole team may read a topic, unless it was started as private. So people join by invitation only.
- Someone who is added late owes an answer to the earlier recaps that they missed. The grid doesn't count those, since nobody knew to ask them along.
- A wrong tick can be corrected after the topic has closed. If that leaves the person owed a turn, the topic opens again.
- Once someone's account is disabled, an owner can take them off a topic. The topic shows that, and it isn't counted as their answer.
- "Latest" goes by when a recap was posted, and not by the day of the conversation.
- One response covers every recap before it. Posting a recap isn't a response.
- A response is refused unless the person's screen had shown every recap, and which was the latest that they missed. It still counts if they later correct a tick in one of those recaps. Closing or reopening is refused if anything has happened that the owner's screen hadn't shown.
- Enabling an account puts that person back on each topic that someone else took them off after its first recap, unless they've been on it since. That includes closed and private topics, and whoever enables them learns nothing of those that they can't read. Recaps posted meanwhile count toward their turn, but not in the grid, and a closed topic opens again just if they're owed one. The history shows the return and any reopening in the enabler's name, and the emails are those for being added and for a reopening. A topic that was taken over stays with its new owner. Enabling an account that isn't disabled changes nothing.
- An owner can reword an open topic at any time. Nobody is asked again or emailed. The edit shows the title and background that it replaced to those who may read the whole topic, unless it was saved before those were kept. The search uses only the current wording and the posts.
- A recap's day can't be in the future or over a year ago. It needs at least one tick, and its writer needn't be ticked. Any colleague can be ticked, but in a private topic only those it concerns. Its form keeps what was entered if it's closed, until the writer leaves the topic's screen.
- Someone who is no longer on a private topic gets the recaps that ticked them at its link, under the heading "A private topic". Each has its writer, day, place, words and ticks as posted, and they can correct their own tick and see that they have. The topic isn't on their board or in their search, and any other call is refused as if it didn't exist. Mail about it that's still unsent is dropped, unless it says that they were ticked or taken off.
- In the grid, a conversation is everyone's who was there, and not just its writer's or the topic's owner's. The grid goes by the day of each conversation, and its periods start by the date in UTC. It counts private topics, without their words, and leaves people who have left out of all its figures.
- Nobody can choose, or be invited under, a current colleague's name, since people are ticked by name. Case, spacing and invisible characters don't make a name different, but a letter that only looks the same does. A leaver's name is free, and old posts show their author's name as it is today. An admin whom the settings add is called "Admin", or "Admin 2" and so on if that's taken.
- People are emailed when they're listed, taken off, ticked, handed a topic or owed a turn, and when a topic closes or reopens. An owner is also told when everyone has been heard. Nobody is emailed about their own action, or once they've left. Anyone can turn these off, and none has a private topic's title.
- An owner can send one reminder on a topic in 24 hours, if it's waiting for someone else who is still on the team.
- Closing takes a written decision. Until a topic has a recap, its owner can close it, or take anyone off it, at any time.
- There's no limit on how much a colleague posts.
