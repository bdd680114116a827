# Reviews

## 2027-01-09, after swaps (89f355f)
**I found no bug.**

### What I tried
- **The built server, against a separate model of the car.** 60 pairs played six random 4 km stages, with random swaps, ties, pairs that stopped, and every run sent three times at once. Each total, overall place and gap agreed, before and after a `kill -9`. Each perfect run matched a search of all plans. The overall standings took 2 ms.
- **Mail,** with a relay that put off or refused some addresses. The others weren't held up, and a mail that was put off came 5 minutes later.
- **Odd text and edges:** line breaks, NUL and right-to-left marks in titles, invisible characters, Japanese, Thai and emoji in notes, 200 notes on a stage, and pins at −1 m, the last meter and the finish.
- **The page, in scenes and in Chromium:** speeds that don't fit, Enter pressed twice or held, reloads with unsaved plans and stages, two tabs editing the same stages or notes, lost replies, a restart under an open screen, standings of three pages, and random clicking.
- **Secrecy:** a driver signing in on their navigator's browser and going Back, and the stage, notes, drive, build and replay addresses of a closed rally, as a driver who stopped and as a player who was never admitted.

### For the owner to decide
1. **Staff who are playing can shut out a rival by disabling them.** A staff member's pair had driven, and a rival pair had handed over its notes. Closing the rally was refused, as NOTES.md says, but disabling the rival's driver worked. That driver could then neither commit nor sign in, and the pair was still listed as due to drive. Staff can enable them again, but that's too late once the rally closes.
2. **An offer to swap can lapse without the partner ever seeing it.** Q had opened stage 1's driving screen when P offered to swap for stage 2. Neither that screen nor "Commit this run?" mentioned the offer. Q's run ended it, and stage 2 could no longer be swapped. The offer just left P's screen. This follows from the open question in NOTES.md, since the ticket would allow that swap until stage 2 has a note.

I also tried four of the limits that the owner has accepted, and they're as NOTES.md says:
- A closed rally's standings gave away the safe speed of a 100 m bend: 11.20 s of penalties at 80 km/h means 57.
- On 1.5 km of snow with two 30 km/h bends, a run that slid beat the perfect one by 1.42 s.
- Staff who had left their seat could close the rally.
- With 3,000 empty past rallies, another member's list took 5 ms.

Only a matter of looks: a name of 100 wide letters with no space pushes "Sign out" off the right of its owner's screen, and a title of 60 makes a stage's screens scroll sideways on a phone.
