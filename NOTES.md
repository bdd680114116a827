# Notes

## Open questions
Each has the answer that the app gives today.

- **Should a player who took a seat before the warning existed have their address shown?** It's shown like any other, if their pair is still waiting, though they were never told that it would be. They can leave their seat.
- **Should rallies that are over be limited too?** They aren't. Someone with two spare accounts can drive each of their rallies once and close it, and so fill everyone's past rallies until staff disable them. Those that are left out of the list still take the server a little time to skip.

## Rules that always hold
### Who sees what
| | The road | Notes | Replays | Times |
|-|-|-|-|-|
| The rally's organizer | Always | With each replay | All | All |
| A navigator | Once their pair is admitted | Their own, and with each replay | All, once their driver has driven or the rally is over | With the replays |
| A driver | Once they have driven | Their own once handed over, and with each replay | All, once they have driven | Once they have driven or the rally is over |
| Anyone else who is signed in, even an admin | Never | Never | Never | Once the rally is over |

- A driver never sees the road, or anyone's replay of it, before committing their run. One who never drove never sees it, even once the rally is over.
- Nobody who could have seen a road ever drives it. An organizer has no seat in their own rally, nobody has two seats in one rally, and the seats of an admitted pair never change.
- A rally tells a player's email address only to its organizer, while it's open and that player's pair isn't admitted. Partners, rivals, staff and admins never get it from a rally.
- Only its organizer sees a rally that hasn't opened. A visitor who isn't signed in sees nothing.

### Who does what
- Anyone who is signed in can organize a rally. Only its organizer builds its road, opens it, deletes it, and admits or turns away pairs.
- Only its organizer closes a rally, or staff or an admin with no seat in it, admitted or not. The effect is the same whoever does, and staff see no more of it than any other member.
- Nobody starts a rally while they have 10 that aren't over, counting those being built. Someone who has more from before that limit keeps them.
- A rally is built, then open, then over, and never goes back or skips a step. It can't open without a road, and its length is always its road's. Once it's open it can't be deleted, and its road, surface and word limit don't change.
- People take their own seats, and can leave them until their pair is admitted.
- Only a pair's navigator writes its notes. They never have more words than the rally allows, and each is pinned to a distance on the road.
- A navigator has to write at least one note before handing over, and notes lock once they're handed over.
- Only a pair's driver drives, once, after the notes are handed over, with a speed for every section. A run has the speeds that they committed, and is never changed or removed.
- Once a rally is over, nobody enters, writes or drives.

### The car and the clock
- The car never brakes or speeds up harder than its limits.
- A run's section times and penalties add up exactly to its total, to the hundredth of a second that's shown.
- The car slides in a section exactly when it goes faster than the safe speed anywhere in it, and only a slide is penalized.
- A pair is ranked ahead of another exactly when its total is lower. Equal totals share a place.

## Other rules that a player would notice
- Every road is cut into sections of 100 m, and each straight, bend or crest is a whole number of them. So a driver learns only how long the road is.
- A road is at most 4 km long. A piece is 100 m to 1 km long. Speeds are whole numbers from 30 to 200 km/h.
- The car starts from rest. From the start of each section it speeds up or brakes toward that section's speed, and then holds it. It doesn't look ahead, so a driver has to brake in the section before a bend.
- The braking limit is 8 m/s² on tarmac, 5 on gravel and 3 on snow. The car speeds up at no more than 4, 3 and 2 m/s². Everyone is told the surface.
- A slide costs 2 s, and 0.4 s for each km/h over the safe speed, in each section where it happens. It doesn't slow the car.
- Time lost is measured against the perfect run, which is the fastest one with no slide.
- The organizer allows 5 to 200 words. Words are separated by spaces, and have at most 12 characters each, so that a sentence can't pass as one word. Punctuation counts, and so does an accent or a part of an emoji that's sent as a character of its own.
- Wherever a seat can be taken, the page says that the organizer will see the player's address. A pair's Admit button waits until both addresses are on the screen.
- Notes can't be handed over while one on that screen has typing that isn't saved. An organizer who has unsaved changes to a rally on their device is warned before they open it.
- A section that a driver leaves blank keeps the speed before it, and the first starts at 60 km/h. A plan that isn't committed yet is kept only on their device.
- A navigator is mailed when their pair is admitted and when their driver has finished, and a driver when the notes are handed over. An organizer isn't mailed, and sees waiting pairs on their first screen.
- The first screen leaves out a rally that's over with no run, and any rally whose organizer is disabled. Such a rally isn't sent in the list, though its address works. It's still listed for its organizer and for anyone with a seat in it, and for staff and admins while it's open.
- The first screen shows other people's changes within about 2 seconds.
- A rally has no deadline. It's open until someone closes it.

### Limits that the owner has accepted
- A closed rally's standings show each pair's total, penalties and number of slides to every member. On a very short road those can give a safe speed exactly, so a road isn't secret enough to use twice.
- A slide may pay in a bend that's safe at under 40 km/h, as in real rallying, by saving a little more time than its penalty costs. Such a run ranks ahead of the perfect one.
- A pair whose partner vanishes doesn't finish, since its seats can't be changed once it's admitted.
- Names needn't be unique. The app can't tell that two accounts are one person, or stop partners from talking.
