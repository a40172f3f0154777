# Reviews

## 2027-01-09, at 067d2ae

Three bugs, none of them fixed here. Unless it says otherwise, a case uses the example family on a Monday, with "Keep to daylight" off and the forecast entered as a real one. That family's walk is 40 minutes, and its path could go under above 19.85 m. "The big flood" is 19.48, 20.20, 20.68 and 20.80, measured at 3:00 PM.

### Bugs, worst first

**1. The page says that there's time for the walk when there isn't.**

- Input: the big flood, with the seed and the goats ticked "Goes with us". Look at 3:10 AM on Tuesday. Or, at 3:00 PM, enter 19.84, 20.20, 20.68 and 20.80 measured then, and set the walk to 180 minutes.
- Right: "Leave now", and that the path could flood before the family reaches the shelter. In the first case it could go under 5 minutes into a 40-minute walk, and in the second 30 minutes into three hours. The family needs the warning about moving water, a boat and 999, which it gets only once the path may be under water already.
- Seen: "Leave now. Your path could go under from 3:15 AM today. **That leaves time only for the walk.** Take everyone, and only what Plan lists under “Take with you”." Plan lists Grandmother, the seed and the goats, and nothing warns of water on the way. The second case says the same, with 3:30 PM. So a family that's late is reassured, and sets out loaded on a path that may flood under it.

**2. Water that has gone still gives "Leave now", and still closes the field.**

- Input: at 9:00 AM, enter a falling river, 19.90, 19.40, 19.00 and 18.60 measured then. Open the page at 9:00 AM on Tuesday.
- Right: no call to evacuate. The river has been below the path since about 11:30 AM on Monday, is 45 cm below it now, and only falls. README.md called it proved that the family isn't hurried unless its path, yard or floor "could be wet within 75 minutes of its reaching the shelter". Once the forecast has ended, the page should say that it has run out.
- Seen: "Leave now. Your path may be under water already. Don't wade through moving water. Go by boat, or call 999 for rescue." Thirty days later it says the same, adding only that the forecast is "more than a day old".
- A fresh bulletin does it too. At 3:00 PM, enter 19.87, 19.40, 19.00 and 18.60 measured at 6:00 AM. The advice is the same, while the Forecast screen's picture for 3:00 PM says "Path dry".
- In the field it costs the cattle. At 3:00 PM, enter 19.65, 19.30, 19.40 and 19.80, measured at 3:00 PM on Sunday. The field is 30 cm clear, and dry for another day and a half before it floods again. The cattle and the pump get no step, but "Its route may be under water already. Don't go."

**3. A crew that's on time sets off "Leave now", six and a half hours early.**

- Input: the big flood. At 6:00 PM the first step is the pump, from 6:00 to 7:00 PM, when the field could go under. Press Start, and look at 6:56 PM.
- Right: still "Leave by 1:35 AM tomorrow". The family is following the plan to the minute, and the task isn't due until 7:00. By README.md, a task is overtaken only if it won't end before its route is cut, or is overdue.
- Seen: it's right at 6:55 PM. At 6:56 it's "Leave now", since Grandmother's trip "needs 2 helpers, and your family can count on 1", and the plan is gone. That sends everyone out at dusk without their belongings. Pressing Done at 6:58 brings back "Leave by 1:35 AM tomorrow".

### For the owner to decide

The claims or README.md allow each of these, but each could hurt a family.

1. **Should cattle go along with no time to spare?** With the big flood and "Keep to daylight" on, tick the cattle at 3:00 PM. They lose their 3:00 PM trip, and are under "Take with you" for 6:20 PM. At 6:21 PM they're under "No safe time for these", and the advice is to "leave the rest". Nothing on the page says that one minute will lose them.
2. **Should practice count in the real plan?** Under the example forecast at 9:00 AM, mark the cattle and the pump Done, and start Grandmother's trip. Enter the first real forecast at 3:00 PM. She's still under way, so she has no step, and with "Leave now" she isn't among "People to take with you", though her crew is warned. Done pressed on her during a trial also stands after "Go back to the real forecast".
3. **Should an older reading replace a newer one without asking?** After the big flood, enter 19.00, 19.10, 19.20 and 19.30 measured on Saturday. "Leave by 1:35 AM tomorrow" becomes "You can stay for now", with a note that the forecast is old. The big flood has to be typed again.
4. **Should removing a task forget its crew?** Start the pump at 3:00 PM, and remove it at 3:10. Nothing asks first, and its two helpers are planned for at once, though they may still be in the field.
5. **Should a mistyped forecast clear Done for good?** Mark Grandmother Done under the big flood. At 6:00 PM enter 18.57, 19.29, 19.70 and 19.80, and then correct each by a meter. Her trip is planned again.
6. **Is six enough for the full search?** With two helpers and two hours, seven people's trips of 45, 45 and five of 30 minutes give "Leave now", though they fit. As belongings, one of the seven is given up.
7. **A slow clock makes every countdown too long,** unless it's behind the forecast's start. The page can't know, and it shows the device's time only on a printout or in a message, so the family isn't likely to notice either. This one is from reading the code.

### What else was tried, and held

- The proved rules, on the built page in Chromium: 853 random households, in 26 time zones, against a separate model in Python. The time to leave, the deadlines, the crews, belongings' trips by day, the four lists, "Take with you" and who is warned all agreed. That model also stops at the first flooding, so it can't see bug 2.
- Following the example's plan to the minute in the rules, from many starting times, with two to four helpers. That found bug 3.
- Double clicks on Start, Done and a helper's Remove, at a phone's width too. Saving a task's form after another tab had changed its ticks. The copied message at night.
- Levels at and past their limits, with a comma, with three decimals and in Bengali digits. Helpers' names that differ by one Bengali vowel sign, or have markup in them. The Bangla was read against the English, though not by a native speaker.
- Size, on a desktop: 200 tasks open in a quarter of a second, and 20 overtaken crews with six people to take in 1.4 seconds.
