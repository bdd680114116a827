# Notes

## Open questions
There are none.

## Rules that always hold
### Who sees what
This goes for each stage separately. A pair reaches stage 1 when it's admitted, and the next stage when its driver commits a run. Here and below, a navigator or a driver is whoever has that seat on the stage in question.

| | A stage's road | Its notes | Its replays | Its times |
|-|-|-|-|-|
| The rally's organizer | Always | With each replay | All | All |
| A navigator | Once their pair has reached it | Their own, and with each replay | All, once their driver has driven it, or their pair has reached it and the rally is over | Once their driver has driven it or the rally is over |
| A driver | Once they have driven it | Their own once handed over, and with each replay | All, once they have driven it | Once they have driven it or the rally is over |
| Anyone else who is signed in, even an admin | Never | Never | Never | Once the rally is over |

- A driver never sees a stage's road, or anyone's replay of it, before committing their run on it. One who never drove it never sees it, even once the rally is over.
- While a rally is open, nothing that a pair is sent hints at a road that it hasn't reached, beyond the length.
- Only those who may see a stage's times get the overall standings after it.
- Nobody who could have seen a road ever drives it. An organizer has no seat in their own rally, nobody has two seats in one rally, an admitted pair's partners never change, and nor do its seats on a stage that it has reached.
- A rally tells a player's email address only to its organizer, while it's open and that player's pair isn't admitted. Partners, rivals, staff and admins never get it from a rally.
- Once someone has signed out, the browser stores nothing of a road that they saw or edited.
- Only its organizer sees a rally that hasn't opened. A visitor who isn't signed in sees nothing.

### Who does what
- Anyone who is signed in can organize a rally. Only its organizer builds its stages, opens it, deletes it, and admits or turns away pairs.
- Only its organizer closes a rally, or staff or an admin with no seat in it, admitted or not. The effect is the same whoever does, and staff see no more of it than any other member.
- Nobody starts a rally while they have 10 that aren't over, counting those being built. A rally counts once, however many stages it has. Someone who has more from before that limit keeps them.
- A rally is built, then open, then over, and never goes back or skips a step. It has 1 to 6 stages, and can't open until each has a road. A stage's length is always its road's. Once a rally is open it can't be deleted, and its stages, with their order, roads, surfaces and word limits, don't change.
- An organizer is always warned before opening a rally that has unsaved changes on their device.
- People take their own seats, and can leave them until their pair is admitted.
- After that, seats change only by a swap: one partner offers it for one stage of an open rally, and the other accepts that same offer. It changes the seats on that stage alone, and never a note, a run, a time or a place.
- A pair can't swap a stage that it has reached, even before it has notes there, since its navigator may have seen the road. So stage 1 is never swapped.
- Only a pair's partners see, make, withdraw or decline its offers.
- A pair is admitted once, and takes the stages in order. Notes or speeds that are meant for one stage never land on another.
- Only a pair's navigator writes its notes. They never have more words than their stage allows, and each is pinned to a distance on its road.
- A navigator has to write at least one note before handing over, and notes lock once they're handed over.
- Only a pair's driver drives, once on each stage, after its notes are handed over, with a speed for every section. A run is never changed or removed.
- A run has just the speeds that its driver chose. A swipe that scrolls changes no speed and fills no blank section, wherever it starts.
- Once a rally is over, nobody enters, writes or drives.

### The car and the clock
- The car never brakes or speeds up harder than its limits.
- A run's section times and penalties add up exactly to its total, to the hundredth of a second that's shown.
- The car slides in a section exactly when it goes faster than the safe speed anywhere in it, and only a slide is penalized.
- On a stage, a pair is ranked ahead of another exactly when its total is lower. Equal totals share a place.
- A pair's overall time is exactly the sum of its stage totals, penalties included. It's placed ahead of another exactly when that sum is lower, and never placed with a stage missing.

## Other rules that a player would notice
- Every road is cut into sections of 100 m, and each straight, bend or crest is a whole number of them. So a driver learns only how long the road is.
- A road is at most 4 km long. A piece is 100 m to 1 km long. Speeds are whole numbers from 30 to 200 km/h.
- The car starts each stage from rest. From the start of each section it speeds up or brakes toward that section's speed, and then holds it. It doesn't look ahead, so a driver has to brake in the section before a bend.
- The braking limit is 8 m/s² on tarmac, 5 on gravel and 3 on snow. The car speeds up at no more than 4, 3 and 2 m/s². Everyone is told each stage's length, surface and word limit.
- A slide costs 2 s, and 0.4 s for each km/h over the safe speed, in each section where it happens. It doesn't slow the car.
- Time lost is measured against the perfect run, which is the fastest one with no slide.
- The organizer allows 5 to 200 words on each stage, and unused words don't carry over. Words are separated by spaces, and have at most 12 characters each, so that a sentence can't pass as one word. Punctuation counts, and so does an accent or a part of an emoji that's sent as a character of its own.
- Wherever a seat can be taken, the page says that the organizer will see the player's address. A pair's Admit button waits until both addresses are on the screen.
- Notes can't be handed over while one on that screen has typing that isn't saved.
- A section that a driver leaves blank keeps the speed before it, and the first starts at 60 km/h. A plan that isn't committed yet is kept only on their device.
- Unsaved changes to a rally, and a stage's unsaved speeds, are the same however their screen's address is written.
- Signing out erases all of that account's unsaved work from the device, in every tab. If that includes speeds, or any change on a build screen, it first says that they'll be lost, and can be canceled. Otherwise it asks nothing, even if a note is half typed. "Sign in with it", after a password is set, signs out in the same way.
- On a phone or a tablet, speeds are typed, and there are no sliders. Where a device has a mouse and a touch screen, a finger or a pen doesn't work them.
- A navigator is mailed when their pair is admitted and after each run, and a driver when notes are handed over. Each mail names its stage, and the one after a run says when the next road is ready. If the seats change for the next stage, that one tells the navigator that they drive it, and the driver is mailed that its road is ready. Offers and swaps aren't mailed. An organizer isn't mailed, and sees waiting pairs on their first screen.
- Each stage can have one offer waiting. A second is refused, even from the other partner, who can accept the first. An offer lapses when the pair reaches its stage or the rally closes. Swapping a stage again puts its seats back.
- While an offer for the next stage is waiting, from either partner, the driving screen and "Commit this run?" say that the run ends it, and the screen links to it. Offers for later stages aren't mentioned. The driver can still commit, and an offer that arrives after the question has opened lapses with no warning.
- A pair is named with its navigator first: as it entered in the overall standings, and by that stage's seats in a stage's standings and replays. The list of pairs has the seats of the stage that each is on, which is the last once it has finished.
- In all standings, a gap of a minute or more is written like a total, as "+2:43.24", and a smaller one as "+51.87".
- Adding, removing and moving stages are saved along with the roads. A new stage starts with the surface and word limit of the last one.
- If an organizer's unsaved changes and those saved elsewhere together leave no stage, the build screen says that they conflict. Discarding them there drops all of that form's unsaved changes, and brings back the saved rally.
- In the overall standings, admitted pairs with a stage missing follow the rest, in the order that they entered. The page starts at the latest stage whose times the person may see and that has a run, and has no overall table until there is one.
- A rally of one stage has no overall table and no swaps, and its screens and mail don't speak of stages, except to offer its organizer a second. An address that names no stage is stage 1's.
- The first screen leaves out a rally that's over with no run on any stage, and any rally whose organizer is disabled. Such a rally isn't sent in the list, though its address works. It's still listed for its organizer and for anyone with a seat in it, and for staff and admins while it's open.
- The first screen shows other people's changes within about 2 seconds.
- A rally has no deadline. It's open until someone closes it.

### Limits that the owner has accepted
- A closed rally's standings show each pair's total, penalties and number of slides to every member. On a very short road those can give a safe speed exactly, so a road isn't secret enough to use twice.
- A slide may pay in a bend that's safe at under 40 km/h, as in real rallying, by saving more time than its penalty costs. Such a run ranks ahead of the perfect one, and not always by a little: on 3 km of snow with many pieces that are safe at 30, slides can gain over 10 s.
- A pair whose partner vanishes doesn't finish, since nobody else can take a seat in it once it's admitted.
- Names needn't be unique. The app can't tell that two accounts are one person, or stop partners from talking.
- A player who took a seat before the warning existed has their address shown like any other while their pair is waiting. They can leave their seat.
- Rallies that are over aren't limited. Someone with two spare accounts can fill everyone's past rallies until staff disable them, and those that are left out of the list still take the server a little time to skip.
- Staff are trusted with accounts. They can disable a member even while playing against them.
- Staff whose pair isn't admitted can leave their seat, and then close the rally.
