# Reviews

## 2027-01-09, after the mill's smallest load

I read the rules and the screens, and tried about 50,000 plans for the ticket's house. Some were
held against a search of the ways to order, some were followed day by day to pickup, and some had a
suggestion booked as it stood. In Chromium, 100 plans matched the rules, and kept to the bins, the
notice, the mill's days and the smallest load. I also tried odd figures and notes, the CSV, two
tabs, midnight, a draft that's 40 days old, comparing at equal ages, restoring a backup twice, and
houses of 200,000 birds, which open in a second or two. No proved rule broke.

Each case below was seen on the page, in Chromium. Unless it says otherwise, the house is the
ticket's: 24,000 birds, the typical curve, pickup on day 49, bins of 60,000 lb, a truck of
48,000 lb, a mill that delivers Monday to Saturday, and no notice. Today is Monday, March 1. The one
bin level is last night's. The last delivery was Finisher if today is before day 42, and otherwise
Withdrawal.

### Bugs, worst first

**1. It suggests a load that the mill won't send, and gives no warning that the birds will go
hungry.**

- Input: day 42, 25,000 lb in the bins, and a smallest load of 48,000 lb.
- Right: no load that the mill won't send. 54,000 lb is more than one truck holds, and less than two
  of the smallest loads. One full truck on Wednesday leaves the bins dry on Sunday, as the page says
  once that's booked. So she should get the dry warning, with the day for a short load.
- Seen: 54,000 lb on Wednesday, "In 1 delivery", 208 lb left, and no warning.
- It also happens where single trucks would do, though README.md says that a delivery is one truck
  at most unless the birds would go hungry. Take day 35, 48,000 lb in the bins, a smallest load of
  40,000 lb and a mill that's closed on Saturday. It suggests 47,500 lb on March 5 and 53,500 lb on
  March 10, with no warning. Loads of 40,000 lb on March 5, 9 and 12 fit and feed the birds. They
  leave 19,488 lb, which the ticket prefers to hungry birds.

**2. Booking a load just as the page advises can add a truck that the birds don't need.**

- Input: day 40, 51,000 lb in the bins, a smallest load of 24,000 lb and a mill that's closed on
  Saturday. It suggests 25,000 lb on Thursday and 24,000 lb on Friday, with 208 lb left. Press Book
  on Friday's row, and save it unchanged.
- Right: Thursday stays at 25,000 lb and 208 lb is left, since nothing has changed. README.md allows
  no more than the bins, the bookings or the smallest load force, and the first plan shows that they
  force none.
- Seen: Thursday drops to 24,000 lb, a third load of 24,000 lb appears on March 8, and 23,208 lb
  will be left. The warning blames the smallest load, and says that the birds need 792 lb of it.
- Taking a warning's advice does it too. Take day 33, 18,000 lb in the bins, a smallest load of
  30,000 lb and the same mill. The warning says that 1,656 lb will be left, and to ask for
  28,344 lb on March 12. Book that as Withdrawal. Nothing should be left, but now 17,500 lb will be,
  and she's told to ask for another short load on March 15.
- I never saw it from booking a plan's first suggestion.

**3. It lets the bins run dry where one ordinary load would feed the birds.**

- Input: day 42, 17,000 lb in the bins, a smallest load of 30,000 lb and a mill that's closed on
  Saturday. Withdrawal is booked: 6,000 lb for Wednesday, and 46,000 lb for Sunday.
- Right: 44,500 lb on Tuesday, or some other plan that feeds them. Booked by hand, that load fits,
  crowds neither booking and ends the dry warning. It leaves just what a smallest load of 0 does,
  and the ticket says that feed left over is better than hungry birds.
- Seen: 39,500 lb today, and "The bins will run dry on Sat, Mar 6. The mill's smallest load is too
  much for Fri, Mar 5." It was one of about 15,000 such plans that I searched.

**4. After an unreadable book, a half-filled page turns up in a different flock.**

- Input: with one flock, at day 10, type 44 under Dead and don't save. Damage the stored book and
  reload. Restore a backup of another flock, which is at day 12.
- Right: the restored flock has no unsaved page. README.md says that a restore leaves those of the
  old flocks behind.
- Seen: its Today says "Day 10 has unsaved changes", and that page has 44 dead, ready to save.

### For the owner to decide

These follow the ticket or README.md, but could hurt her.

- **Should one fuller load replace two smallest ones?** On day 42, with 41,000 lb in the bins and a
  smallest load of 24,000 lb, it suggests 24,000 lb twice and leaves 10,208 lb. One load of
  38,000 lb on Thursday leaves 208 lb, though it uses the spare day. With 44,000 lb, a smallest load
  of 30,000 lb and no Saturdays, it fills the bins to within 160 lb and leaves 25,208 lb, where
  35,000 lb on Thursday leaves 208 lb. Each time the warning blames the smallest load. About 1 plan
  in 40 left feed over where another would have left under 500 lb.
- **Should an overfull log hide the warning about medicated feed?** On day 41, with a level of
  30,000 lb on day 39 and 48,000 lb of Finisher logged on day 40, some 57,000 lb of Finisher will
  run into the withdrawal days. She's told only that the plan may be short of feed.
- **Finisher that really comes after Withdrawal has to be logged as Withdrawal.** Then nothing warns
  that it will be eaten in the withdrawal days. I tried 20,000 lb on day 43.
- **A booked load that comes a day early counts twice, with no warning.** On day 42, with 20,000 lb
  in the bins, log today the 20,000 lb that's booked for Tuesday. The next suggestion is for Friday,
  though the real bins run dry on Thursday.
- **A made-up load can keep the birds on Starter for days too long, with no warning.** On day 0, with
  empty bins, a smallest load of 40,000 lb and 20,000 lb of Starter booked for day 7, it suggests
  40,000 lb of Starter. Grower is due on day 15, and 12,816 lb of Starter is still there on day 19.
- **A thinning can't be entered ahead.** On day 42, with 45,000 lb in the bins and 34,000 lb booked
  for Thursday on 3 days' notice, removing 8,000 birds leaves 26,472 lb over. She's warned only then.
- **Once she books a made-up load in full, she's told to call the mill and change it,** though the
  mill won't send less. In the ticket's case 2, the warning no longer says what the birds need.

## 2027-01-09, a second look, at the log and the forecast

The review above looked mostly at plans with a smallest load, in one house. So I looked at what the
log feeds into the plan, at the warnings as a day is logged, and at other houses. It was all on the
released page, in Chromium. I didn't try the first four bugs again.

I followed flocks with a known appetite to pickup, taking each day's suggestion. I also tried about
4,500 plans for houses of many sizes with no smallest load, and booked one or two suggestions in
3,100 of them. None ran dry where some order would have fed the birds, and no such booking added a
warning. I found no lost data in switching flocks while typing, saving or deleting in two tabs,
drafts that are 100 days old, or damaged backups. Other time zones and number formats were fine, and
so was a book of 150 flocks.

The house is the same as above, with no smallest load, and its birds have no losses. Day 36 or 42 is
Monday, March 1.

### Bugs, worst first

**5. Logging a bin level, as a warning advises, can put the whole plan out by a quarter, and the
warning goes.**

- Input: the birds eat just the company's figures. Log 48,000 lb of Grower on day 24, a level of
  20,000 lb on day 28 and 30,000 lb of Finisher on day 29. Another 40,000 lb comes on day 33, and she
  forgets to log it. On day 35 she's told that the bins are empty by the book, and to "log any
  missing delivery or today's bin level". She logs the true level, 30,360 lb.
- Right: 9,528 lb a day and 109,000 lb to order, as it says with that load logged. Or else a warning
  that the level doesn't agree with the log, since the birds would have eaten a third of their feed
  all week. README.md lets levels move the appetite by 25%, but she did just what the page said, and
  nothing tells her that it has moved.
- Seen: on day 36, 7,146 lb a day, 74,500 lb to order and no warning. If she takes each suggestion,
  the birds go short on days 43, 44, 47 and 48, by 34,340 lb in all, and she's never warned. With
  another true level on day 42, they still go short by 16,840 lb. With one every night, it's 1,840.
- It goes the other way too. Log that load on both day 33 and day 34, and the warning says to check
  the deliveries "or log today's bin level". After the same level, it's 11,910 lb a day and
  144,000 lb to order. Even with a level on day 42, 17,160 lb is left at pickup, with no warning.

**6. Saving today's delivery hides the warnings about today, including that of medicated feed.**

- Input: day 42, the first withdrawal day. The last delivery was Finisher, and last night's level
  was 10,000 lb. It warns that 10,000 lb of earlier feed will run into the withdrawal days. Press
  "It came" for the morning's 47,000 lb of Withdrawal, and save.
- Right: the warning stays, since the birds will eat that Finisher today all the same.
- Seen: there's no warning, on Today or Feed, then or the next day.
- She may never be warned at all. With a level of 0 last night, log 10,000 lb of Finisher and
  38,000 lb of Withdrawal on day 42, and nothing is said. The same load gets the warning if it's
  only booked.
- On day 48, the last day of feeding, a saved delivery leaves no warning about the feed. With
  1,000 lb in the bins, log 3,000 lb of Withdrawal. The birds are 7,688 lb short, and it says
  "There's no more to order". On day 47 that load gets "the bins are empty". Nor is there a warning
  for 40,000 lb on day 48, which leaves 29,312 lb, even if it's Finisher.

**7. A sample weight counts again what the bin levels have already measured.**

- Input: the birds are 10% heavy, and eat 10% over the company's figures. Log Grower on days 17
  (48,000 lb) and 24 (40,000 lb), and 30,000 lb of Finisher on each of days 29 and 32. The true
  levels are 30,000 lb on day 21, 19,180 lb on day 28 and 13,576 lb on day 35. On day 36, it says
  10,262 lb a day and 136,500 lb to order. Now add her first sample, 5.26 lb on day 35.
- Right: about 10,481 lb a day and 139,500 lb to order. The levels and the sample both say 10% over,
  and they're the same birds.
- Seen: 11,143 lb a day, which is 17% over, and 149,500 lb to order. It expects 278 lb to be left,
  and 9,956 lb is, with no warning.
- Light birds go hungry. With levels of 28,420 lb on day 28 and 34,744 lb on day 35, and a sample of
  4.30 lb, all 10% under, it orders 82,500 lb where they need 90,536 lb.
- A true level on day 42 cuts those errors to 3,456 lb and 2,536 lb. I tried only a flock that's
  first weighed this late.

**8. It suggests more than a truck holds where single trucks would do, even with no smallest load.**

- Input: day 42, 59,000 lb of Finisher in the bins, pickup on day 56, a truck of 24,000 lb, and a
  mill that delivers on Monday, Wednesday and Friday.
- Right: no load over 24,000 lb. README.md says that a delivery is one truck at most, unless the
  birds would otherwise go hungry. Book 8,000 lb of Finisher with 10,000 lb of Withdrawal for this
  Wednesday, and every load is one truck, with no warning.
- Seen: nothing until Friday, and then 33,000 lb on March 12, with no word that it takes two trucks.
- This was in 76 of the 4,500 plans, all with a truck of 24,000 or 36,000 lb.

**9. A new flock can say that it's copied from one house, and have another's bins.**

- Input: North is the usual house. South has 12,000 birds, bins of 30,000 lb and a truck of
  24,000 lb. With North chosen, open Start a flock and type a name. Then pick South at the top, and
  start the flock.
- Right: South's figures, as it gives if nothing was typed first. Or else it should go on saying
  that they're North's.
- Seen: "The house and the program are copied from South", over North's figures, which are saved.
  The first suggestion is 48,000 lb, for bins that hold 30,000 lb.

### For the owner to decide

- **Should the water alert allow for when a thinning happens?** Birds that are removed count as
  having drunk nothing that day. If 6,000 leave on the evening of day 35, a real drop of 25% that
  day isn't flagged. If 4,000 leave on each of two evenings and every bird drinks as usual, the next
  day is flagged as 17% short.
- **Should the pickup weight be checked for a slip, as a sample is?** It accepts 0.77 lb where the
  curve says 7.65 lb, and works out the flock's feed for each pound from it.
- **Should Today go back to today's page?** After "Day before" and then "Day after", the address
  keeps that day. Reloaded the next morning, the form is still for that page, where saving new
  figures would replace its own. Only its heading and its button say which day it is.
