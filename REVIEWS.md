# Reviews

Each review describes the page at its own commit. Bugs 1 to 5 have since been fixed, and questions 1 and 8 answered. The owner has left the other questions as they are, and README.md gives each as a limit.

## 2027-01-09, at 067d2ae

Three bugs, none of them fixed here. Unless it says otherwise, a case uses the example family on a Monday, with "Keep to daylight" off and the forecast entered as a real one. That family's walk is 40 minutes, and its path could go under above 19.85 m. "The big flood" is 19.48, 20.20, 20.68 and 20.80, measured at 3:00 PM.

### Bugs, worst first

**1. The page says that there's time for the walk when there isn't.**

- Input: the big flood, with the seed and the goats ticked "Goes with us". Look at 3:10 AM on Tuesday. Or, at 3:00 PM, enter 19.84, 20.20, 20.68 and 20.80 measured then, and set the walk to 180 minutes.
- Right: "Leave now", and that the path could flood before the family reaches the shelter. In the first case it could go under 5 minutes into a 40-minute walk, and in the second 30 minutes into three hours. The family needs the warning about moving water, a boat and 999, which it gets only once the path may be under water already.
- Seen: "Leave now. Your path could go under from 3:15 AM today. **That leaves time only for the walk.** Take everyone, and only what Plan lists under “Take with you”." Plan lists Grandmother, the seed and the goats, and nothing warns of water on the way. The second case says the same, with 3:30 PM. So a family that's late is reassured, and sets out loaded on a path that may flood under it.

**2. Water that has gone still gives "Leave now", and still closes the field.**

- Input: at 9:00 AM, enter a falling river, 19.90, 19.40, 19.00 and 18.60 measured then. Open the page at 9:00 AM on Tuesday.
- Right: no call to evacuate. The river has been below the path since about 11:30 AM on Monday, is 45 cm below it now, and only falls. README.md called it proved that the family isn't hurried unless its path, yard or floor "could be wet within 75 minutes of its reaching the shelter". Once the forecast has ended, the page should say that it has run out.
- Seen: "Leave now. Your path may be under water already. Don't wade through moving water. Go by boat, or call 999 for rescue." Thirty days later it says the same, adding only that the forecast is "more than a day old".
- A fresh bulletin does it too. At 3:00 PM, enter 19.87, 19.40, 19.00 and 18.60 measured at 6:00 AM. The advice is the same, while the Forecast screen's picture for 3:00 PM says "Path dry".
- In the field it costs the cattle. At 3:00 PM, enter 19.65, 19.30, 19.40 and 19.80, measured at 3:00 PM on Sunday. The field is 30 cm clear, and dry for another day and a half before it floods again. The cattle and the pump get no step, but "Its route may be under water already. Don't go."

**3. A crew that's on time sets off "Leave now", six and a half hours early.**

- Input: the big flood. At 6:00 PM the first step is the pump, from 6:00 to 7:00 PM, when the field could go under. Press Start, and look at 6:56 PM.
- Right: still "Leave by 1:35 AM tomorrow". The family is following the plan to the minute, and the task isn't due until 7:00. By README.md, a task is overtaken only if it won't end before its route is cut, or is overdue.
- Seen: it's right at 6:55 PM. At 6:56 it's "Leave now", since Grandmother's trip "needs 2 helpers, and your family can count on 1", and the plan is gone. That sends everyone out at dusk without their belongings. Pressing Done at 6:58 brings back "Leave by 1:35 AM tomorrow".

### For the owner to decide

The claims or README.md allow each of these, but each could hurt a family.

1. **Should cattle go along with no time to spare?** With the big flood and "Keep to daylight" on, tick the cattle at 3:00 PM. They lose their 3:00 PM trip, and are under "Take with you" for 6:20 PM. At 6:21 PM they're under "No safe time for these", and the advice is to "leave the rest". Nothing on the page says that one minute will lose them.
2. **Should practice count in the real plan?** Under the example forecast at 9:00 AM, mark the cattle and the pump Done, and start Grandmother's trip. Enter the first real forecast at 3:00 PM. She's still under way, so she has no step, and with "Leave now" she isn't among "People to take with you", though her crew is warned. Done pressed on her during a trial also stands after "Go back to the real forecast".
3. **Should an older reading replace a newer one without asking?** After the big flood, enter 19.00, 19.10, 19.20 and 19.30 measured on Saturday. "Leave by 1:35 AM tomorrow" becomes "You can stay for now", with a note that the forecast is old. The big flood has to be typed again.
4. **Should removing a task forget its crew?** Start the pump at 3:00 PM, and remove it at 3:10. Nothing asks first, and its two helpers are planned for at once, though they may still be in the field.
5. **Should a mistyped forecast clear Done for good?** Mark Grandmother Done under the big flood. At 6:00 PM enter 18.57, 19.29, 19.70 and 19.80, and then correct each by a meter. Her trip is planned again.
6. **Is six enough for the full search?** With two helpers and two hours, seven people's trips of 45, 45 and five of 30 minutes give "Leave now", though they fit. As belongings, one of the seven is given up.
7. **A slow clock makes every countdown too long,** unless it's behind the forecast's start. The page can't know, and it shows the device's time only on a printout or in a message, so the family isn't likely to notice either. This one is from reading the code.

### What else was tried, and held

- The proved rules, on the built page in Chromium: 853 random households, in 26 time zones, against a separate model in Python. The time to leave, the deadlines, the crews, belongings' trips by day, the four lists, "Take with you" and who is warned all agreed. That model also stops at the first flooding, so it can't see bug 2.
- Following the example's plan to the minute in the rules, from many starting times, with two to four helpers. That found bug 3.
- Double clicks on Start, Done and a helper's Remove, at a phone's width too. Saving a task's form after another tab had changed its ticks. The copied message at night.
- Levels at and past their limits, with a comma, with three decimals and in Bengali digits. Helpers' names that differ by one Bengali vowel sign, or have markup in them. The Bangla was read against the English, though not by a native speaker.
- Size, on a desktop: 200 tasks open in a quarter of a second, and 20 overtaken crews with six people to take in 1.4 seconds.

## 2027-01-09, a second review, at 5bb1d9b

Two more bugs, neither fixed here. The code hasn't changed since the review above, so its three still stand. The numbers go on from that review's, and the cases have the same family, day and big flood.

### Bugs, worst first

**4. With an order on, made-up levels pass for the real forecast, and a flooded path "Should stay dry".**

- Input: the big flood. At 6:00 AM on Tuesday, press "Ordinary rains" and turn on the order, in either sequence.
- Right: "Leave now", with either the real forecast's places or a note that these levels are a trial. By the real one the path is under up to 8 cm of water, and without the trial the Forecast screen says "May be under water now". README.md says that a trial doesn't hide the real forecast's advice and warnings.
- Seen: under "Leave now", the field, path, yard and floor all read "Should stay dry", and the picture has them dry at the river's highest. The note about the trial and "Go back to the real forecast" are both gone, and a reload changes nothing. So the page gives a family a false reason to ignore the order, or to trust the path.
- A trial can start by accident. On a phone, a swipe to scroll that begins by one of the chart's points moves it, and one took Tuesday's level from 20.20 to 18.80 m.
- It needs no trial if the family has never entered a forecast. Start with your own home, and answer for 2017 that the path was waist-deep, the yard knee-deep and the floor dry. The order removes "The forecast is still an example", and leaves the example's "Could go under from 11:30 PM today" for the path and "Should stay dry" for the floor, beside "Jamuna at Bahadurabad".
- A test in example.tests expects the note to go, so that much is deliberate. Showing the made-up levels without it is the bug.

**5. A clock that's known to be behind goes unmentioned when the water is closest.**

- Input: tick the seed and the goats "Goes with us". At 3:00 PM on July 12, enter 19.80, 20.52, 20.68 and 20.80 measured then. Open the page with the clock reset to January 1, as after a flat battery.
- Right: that the clock is wrong and the page can't tell how much time is left, with only people listed. That's what it gives for the big flood, which is lower. The path may have flooded since, and if it's really July 14, it's under up to 83 cm.
- Seen: "Leave now. Your path could go under from 4:30 PM Jul 12. **That leaves time only for the walk.** Take everyone, and only what Plan lists under “Take with you”." The seed and the goats are listed, and nothing mentions the clock. This isn't bug 1, since the walk did fit when the forecast was entered.
- The big flood does it too, if Karim and Sumon are removed. The advice is to "Go together", with the seed and the goats, and again has no word of the clock.

### For the owner to decide

8. **Should an order remove the warning not to wade?** With 19.90, 20.20, 20.68 and 20.80 at 3:00 PM, the advice is "Your path may be under water already. Don't wade through moving water. Go by boat". Turn on the order, and it's "Take everyone to the shelter", with 999 for rescue but nothing about the path. The real advice beside a trial is also a bare "Leave now".
9. **Should a family that's a helper short be sent out at night, days early?** Turn on "Keep to daylight", and keep only one helper. At 11:00 PM, enter 19.00, 19.30, 19.60 and 19.95 measured then. The path is dry for 65 hours, but it's "Leave now", with no word of the dark or a light, and no plan for anything else. A new family starts with one helper, and the usual trip for Grandmother needs two.
10. **Should Done outlast a change to what the task is?** Under the big flood, mark the pump Done. Its note says that the yard could flood, so change it to "Yard to shelter" and tick "Goes with us". It stays Done, loses the note, and isn't under "Take with you" or in the message. Likewise, a finished trip for Grandmother that's renamed for Grandfather leaves him off "People to take with you". The Family screen doesn't show which tasks are done.
11. **Should the message say when the field floods?** Under the big flood it has "3:00 PM Jul 12: Lead the cattle to the embankment (Rahima)" and "Everyone leaves by 1:35 AM Jul 13", but not that the field could go under at 7:00 PM. Whoever reads it late has no reason to keep out. With "Leave now" there's no message to copy, to take that one back.
12. **Should a family be able to record what it really did?** Only a step whose turn has come has Start, and only for the crew that the plan chose. If Grandmother is taken at 3:00 PM, ahead of the pump, the page can't be told until she's Done, so it plans for her helpers and can't warn them.
13. **Should one tap remove a helper who's being warned?** Start the cattle at 3:00 PM. At 7:30 PM the field may be under water, and the advice says to warn Rahima. Remove her under Family, and the warning goes without a question. This is like question 4.
14. **Should the page remember Bangla?** After choosing it, the site's own address opens in English again, even in a browser that's set to Bangla.

### What else was tried, and held

All of it was on the built page in Chromium, but for the first item, which was in the rules.

- Whether acting on a plan spoils it, for the example at every five minutes, and for 1,400 families with its tasks reordered or given other lengths. Start, Done and one more helper never just cost a task. In one family, Start gave up the straw for the bedding, which is higher in the list.
- Saving: storage that's full or blocked, which the page owns up to, Chromium killed twice running with a crew out, and Back after turning on an order in the other language.
- A host that hangs or answers 404 or 503, and an update that's cut short. A family that was saved before daylight was added kept its crew and its Done. But a tab that's still running that old version turns "Keep to daylight" off when it saves.
- Reordering by touch and by keyboard, the longest names at 320 pixels, the colors of a printout from dark mode, and walks such as "90 min" and "1:30", which are refused with a notice.
- A clock that jumps 13 hours, as when a phone wakes. The old advice stood for 7 seconds.
- The full search on a processor slowed six times. Five people, with ten tasks that don't fit, open in a second. With forty such tasks and twenty helpers it's 4.5 seconds.

No real phone or other browser was tried, and this machine has no Bengali font.
