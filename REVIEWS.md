# Reviews

## 2027-01-09, after swaps (89f355f)
**I found no bug.**

### What I tried
- **The built server, against a separate model of the car.** 60 pairs played six random 4 km stages, with random swaps, ties, pairs that stopped, and every run sent three times at once. Each total, overall place and gap agreed, before and after a `kill -9`. Each perfect run matched a search of all plans. The overall standings took 2 ms.
- **Mail,** with a relay that put off or refused some addresses. The others weren't held up, and a mail that was put off came 5 minutes later.
- **Odd text and edges:** line breaks, NUL and right-to-left marks in titles, invisible characters, Japanese, Thai and emoji in notes, 200 notes on a stage, and pins at −1 m, the last meter and the finish.
- **The page, in scenes and in Chromium:** speeds that don't fit, Enter pressed twice or held, reloads with unsaved plans and stages, two tabs editing the same stages or notes, lost replies, a restart under an open screen, standings of three pages, and random clicking.
- **Secrecy:** a driver signing in on their navigator's browser and going Back, and the stage, notes, drive, build and replay addresses of a closed rally, as a driver who stopped and as a player who was never admitted.

### For the owner to decide
1. **Staff who are playing can shut out a rival by disabling them.** A staff member's pair had driven, and a rival pair had handed over its notes. Closing the rally was refused, as NOTES.md says, but disabling the rival's driver worked. That driver could then neither commit nor sign in, and the pair was still listed as due to drive. Staff can enable them again, but that's too late once the rally closes.
2. **An offer to swap can lapse without the partner ever seeing it.** Q had opened stage 1's driving screen when P offered to swap for stage 2. Neither that screen nor "Commit this run?" mentioned the offer. Q's run ended it, and stage 2 could no longer be swapped. The offer just left P's screen. This follows from the open question in NOTES.md, since the ticket would allow that swap until stage 2 has a note.

I also tried four of the limits that the owner has accepted, and they're as NOTES.md says:
- A closed rally's standings gave away the safe speed of a 100 m bend: 11.20 s of penalties at 80 km/h means 57.
- On 1.5 km of snow with two 30 km/h bends, a run that slid beat the perfect one by 1.42 s.
- Staff who had left their seat could close the rally.
- With 3,000 empty past rallies, another member's list took 5 ms.

Only a matter of looks: a name of 100 wide letters with no space pushes "Sign out" off the right of its owner's screen, and a title of 60 makes a stage's screens scroll sideways on a phone.

## 2027-01-09, a second look (491db85)
**I found three bugs, all in the page.** Each was seen in Chromium, against the built server.

### Bugs, worst first
1. **On a touch screen, scrolling the driver's screen can change a speed, and the one run is then driven with it.**
   - Input: a tarmac road of a 700 m straight (safe at 160), a 200 m left bend (50) and a 900 m straight (160). On a screen of 390 × 800 with touch emulated, the driver types 160 at 0 m, 120 at 500 m, 50 at 600 m and 160 at 900 m. From the top of the page, they swipe straight up by 600 px to reach "Commit the run". Their finger starts on the slider for 600–700 m, at x = 250. Then they commit.
   - Right answer: the page scrolls, and the run is 1:02.72 with no slide, since those are the speeds that the driver chose. That's what happens if the swipe starts at x = 60, beside the slider.
   - What it did: the 50 became 160, as did the two blank sections after it, and the same swipe took that row off the screen. The only sign was that the time by the button and in "Commit this run?" was now 0:47.27. The run was saved as 2:19.27, with two slides, and can't be driven again. A swipe also fills in a section that was left blank. Every row has a slider, in the middle of the screen. I had no real phone to try.
2. **The build screen can be left with no stage at all, and its only button then panics.**
   - Input: an organizer has a saved rally of two stages, with its build screen open on two devices. On the first they remove stage 2, and don't save. On the second they remove stage 1, and save. They go back to the first. It's the same if that tab was closed in between, and is opened later.
   - Right answer: a form with a stage to edit, or a message that the two changes conflict, since a rally has 1 to 6 stages. It does give a message when two such changes come to seven stages, or to over 4 km.
   - What it did: the name, the road and Save all went, with no reason given, leaving only "Add a stage". Pressing that shows "Something went wrong.", and a scene reports "The page panicked … index out of range". A reload brings back the same empty form, now with a Discard, which is the way out. The saved rally isn't harmed.
3. **A rally opens with no warning of unsaved changes, if they were made at an address that ends in a slash.** This is minor, since no link in the app has one.
   - Input: the organizer opens `/rallies/ID/build/`, changes a safe speed from 45 to 55, follows the link back to the rally, and presses "Open the rally".
   - Right answer: "You've made changes that aren't saved", as NOTES.md promises, and as it says without the slash.
   - What it did: it asked the usual "Open this rally?", with no warning. "Edit the stages" showed 45, though the change was still stored on the device.

### What else I tried
- **Real input in Chromium:** the mouse wheel and arrow keys in a speed, entries such as `1e2`, `70.0` and `７０`, double clicks on Remove, Offer and Accept, dragging pieces and stages and then reloading, Back and Forward between replays as they play, and sorting a replay's sections.
- **Unsaved work:** typing, removing a note and handing over on a slow network, a plan whose tab was closed, a rally that closes under "Commit this run?", and a stage that's added or edited while another device changes or removes one.
- **A real upgrade,** from a build of f746300, before stages, with a plan, a note and a road unsaved in open tabs. The saved run was the same afterward. Each tab asked to be reloaded, and then restored or quoted its typing.
- **Accounts:** inviting an existing member, staff inviting again or deleting an invited admin, deleting an account that's in use, and joining with an invited address. Each was refused.
- **Secrecy:** as a driver, the live-update call for a road, the HTML of the screens that show one, and a repeat of the organizer's save with its idempotency key. None gave the road.
- **The data folder:** one reached by a link works, a second server on it waits, and a log that's cut short is refused at start-up.
- **Whether a slide can pay on a long road.** A search of 3 km roads on each surface found none that did with every safe speed at 40 or more, as NOTES.md says.

### For the owner to decide
1. **An organizer's unsaved changes to a road stay in the browser after they sign out,** even once the rally has opened. A driver who then signed in there was shown nothing, but the changed piece's old and new safe speeds could be read from the browser's local storage. Nothing is left if the changes were saved.
2. **Slides can gain more than the "little" that NOTES.md accepts.** On 3 km of snow with eleven 100 m pieces that are safe at 30, a run that slid took 4:59.65, against the perfect 5:11.22.
