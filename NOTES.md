# Notes

## Open questions
There are none.

## Rules that always hold
### Who sees what
This goes for each stage separately. A pair reaches stage 1 when it's admitted, and the next stage when its driver commits a run. Here and below, a navigator or a driver is whoever has that seat on the stage in question.

| | A stage's road | Its notes | Its replays | Its times, and the overall standings after it |
|-|-|-|-|-|
| The rally's organizer | Always | With each replay | All | All |
| A navigator | Once their pair has reached it | Their own, and with each replay | All, once their driver has driven it, or their pair has reached it and the rally is over | Once their driver has driven it or the rally is over |
| A driver | Once they have driven it, and otherwise not even once the rally is over | Their own once handed over, and with each replay | All, once they have driven it | Once they have driven it or the rally is over |
| Anyone else who is signed in, even an admin | Never | Never | Never | Once the rally is over |

- Only its organizer sees a rally that hasn't opened. A visitor who isn't signed in sees nothing.
- While a rally is open, nothing that a pair is sent hints at a road that it hasn't reached, beyond the length.
- A rally tells a player's email address only to its organizer, while it's open and that player's pair isn't admitted, however long ago they took their seat.

### Rallies
- Anyone who is signed in can organize a rally. Only its organizer builds its stages, opens it, deletes it, and admits or turns away pairs.
- Only its organizer closes a rally, or staff or an admin with no seat in it, admitted or not. The effect is the same whoever does.
- Nobody starts a rally while they have 10 that aren't over, counting those being built. Someone who already has more keeps them.
- A rally is built, then open, then over, and never goes back or skips a step. Once it's over, nobody enters, writes or drives.
- A rally has 1 to 6 stages, each as long as its road, and can't open until each has one. After that it can't be deleted, and its stages, with their order, roads, surfaces and word limits, don't change.

### Seats and swaps
- Nobody who could have seen a road ever drives it. So an organizer has no seat in their own rally, nobody has two, and an admitted pair's partners never change.
- People take their own seats, and can leave them until their pair is admitted, which happens once.
- After that, seats change only by a swap. One partner offers it for one stage of an open rally, and the other accepts that same offer. Only they see, make, withdraw or decline their offers.
- A swap is only for a stage that the pair hasn't reached, whether or not it has notes there, and so never for stage 1. It changes the seats on that stage alone, and never a note, a run, a time or a place.

### Notes and runs
- A pair takes the stages in order. Notes or speeds that are meant for one stage never land on another.
- Only a pair's navigator writes its notes. They never have more words than their stage allows, and each is pinned to a distance on its road. There's at least one by the hand-over, which locks them.
- Only a pair's driver drives, once on each stage, after its notes are handed over, with a speed for every section. A run is never changed or removed.
- A run has just the speeds that its driver chose. A swipe that scrolls changes no speed and fills no blank section, wherever it starts.

### The car and the clock
- The car never brakes or speeds up harder than its limits.
- A run's section times and penalties add up exactly to its total, to the hundredth of a second that's shown.
- The car slides in a section exactly when it goes faster than the safe speed anywhere in it, and only a slide is penalized.
- A pair is placed ahead of another exactly when its time is lower, and equal times share a place. Its overall time is exactly the sum of its stage totals, and it has no overall place with a stage missing.

### Unsaved work
- An organizer is always warned before opening a rally that has unsaved changes on their device. Those changes, like a stage's unsaved speeds, are the same however their screen's address is written.
- Signing out erases all of that account's unsaved work from the device, in every tab, so the browser then stores nothing of a road that they saw or edited.

## Other rules that a player would notice
### Building
- A road is at most 4 km long, and each piece is from 100 m to 1 km, in whole sections of 100 m. Speeds are whole numbers from 30 to 200 km/h.
- The organizer allows 5 to 200 words on each stage. Everyone is told each stage's length, surface and word limit.
- Adding, removing and moving stages are saved along with the roads. A new stage starts with the surface and word limit of the last one.
- If an organizer's unsaved changes and those saved elsewhere together leave no stage, the build screen says that they conflict. Discarding them there drops all of that form's unsaved changes, and brings back the saved rally.

### Playing
- Wherever a seat can be taken, the page says that the organizer will see the player's address. A pair's Admit button waits until both addresses are on the screen.
- Each stage can have one offer to swap waiting, and a second is refused, even from the other partner. Swapping a stage again puts its seats back.
- An offer lapses when the rally closes or the pair reaches its stage. So while either partner has one waiting for the next stage, and only for that one, the driving screen links to it, and both that screen and "Commit this run?" say that the run ends it. The driver can still commit. An offer that arrives after the question has opened lapses with no warning.
- Words are separated by spaces, and have at most 12 characters each. Punctuation counts, and so does an accent or a part of an emoji that's sent as a character of its own. Unused words don't carry over to the next stage.
- Notes can't be handed over while one on that screen has typing that isn't saved.
- A section that a driver leaves blank keeps the speed before it, and the first starts at 60 km/h.
- On a phone or a tablet, speeds are typed, and there are no sliders. Where a device has a mouse and a touch screen, a finger or a pen doesn't work them.
- Signing out first warns, and can be canceled, if it would lose speeds or any change on a build screen. Otherwise it asks nothing, even if a note is half typed. "Sign in with it", after a password is set, signs out in the same way.
- A navigator is mailed when their pair is admitted and after each run, and a driver when notes are handed over. Each mail names its stage, and the one after a run says when the next road is ready. If the seats change for the next stage, that one tells the navigator that they drive it, and the driver is mailed that its road is ready. Offers and swaps aren't mailed, and an organizer sees waiting pairs on their first screen instead of by mail.

### The car
- The car starts each stage from rest. From the start of each section it speeds up or brakes toward that section's speed, and then holds it. It doesn't look ahead, so a driver has to brake in the section before a bend.
- The braking limit is 8 m/s² on tarmac, 5 on gravel and 3 on snow. The car speeds up at no more than 4, 3 and 2 m/s².
- A slide costs 2 s, and 0.4 s for each km/h over the safe speed, in each section where it happens. It doesn't slow the car.
- Time lost is measured against the perfect run, which is the fastest one with no slide.

### Standings and lists
- A pair is named with its navigator first: as it entered in the overall standings, and by that stage's seats in a stage's standings and replays. The list of pairs has the seats of the stage that each is on, which is the last once it has finished.
- In all standings, a gap of a minute or more is written like a total, as "+2:43.24", and a smaller one as "+51.87".
- In the overall standings, admitted pairs with a stage missing follow the rest, in the order that they entered. The page starts at the latest stage whose times the person may see and that has a run, and has no overall table until there is one.
- A rally of one stage has no overall table and no swaps, and its screens and mail don't speak of stages, except to offer its organizer a second. An address that names no stage is stage 1's.
- The first screen shows other people's changes within about 2 seconds. It leaves out a rally that's over with no run on any stage, and any rally whose organizer is disabled. Such a rally isn't sent in the list, though its address works. It's still listed for its organizer and for anyone with a seat in it, and for staff and admins while it's open.

### Limits that the owner has accepted
README.md has the rest.
- A slide may pay in a bend that's safe at under 40 km/h, as in real rallying, and that run then ranks ahead of the perfect one. On 3 km of snow with many pieces that are safe at 30, slides can gain over 10 s.
- A pair whose partner vanishes doesn't finish, since nobody can take their place.
- Rallies that are over aren't limited. Someone with two spare accounts can fill everyone's past rallies until staff disable them, and those that are left out of the list still take the server a little time to skip.
- Staff can disable a member even while playing against them. Staff whose pair isn't admitted can leave their seat, and then close the rally.
