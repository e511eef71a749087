# Reviews

## 2027-01-09, after the mill's smallest load

I read the rules and the screens, and tried about 50,000 plans for the ticket's house. Some were
held against a search of the ways to order, some were followed day by day to pickup, and some had a
suggestion booked as it stood. In Chromium, 100 plans matched the rules, and kept to the bins, the
notice, the mill's days and the smallest load. I also tried odd figures and notes, the CSV, two
tabs, midnight, a draft that's 40 days old, comparing at equal ages, restoring a backup twice, and
houses of 200,000 birds, which open in a second or two. No proved rule broke.

Each case below was seen on the page, in Chromium. Unless it says otherwise, the house is the
ticket's: 24,000 birds, the typical curve, pickup on day 49, bins of 60,000 lb, a truck of
48,000 lb, a mill that delivers Monday to Saturday, and no notice. Today is Monday, March 1. The one
bin level is last night's. The last delivery was Finisher if today is before day 42, and otherwise
Withdrawal.

### Bugs, worst first

**1. It suggests a load that the mill won't send, and gives no warning that the birds will go
hungry.**

- Input: day 42, 25,000 lb in the bins, and a smallest load of 48,000 lb.
- Right: no load that the mill won't send. 54,000 lb is more than one truck holds, and less than two
  of the smallest loads. One full truck on Wednesday leaves the bins dry on Sunday, as the page says
  once that's booked. So she should get the dry warning, with the day for a short load.
- Seen: 54,000 lb on Wednesday, "In 1 delivery", 208 lb left, and no warning.
- It also happens where single trucks would do, though README.md says that a delivery is one truck
  at most unless the birds would go hungry. Take day 35, 48,000 lb in the bins, a smallest load of
  40,000 lb and a mill that's closed on Saturday. It suggests 47,500 lb on March 5 and 53,500 lb on
  March 10, with no warning. Loads of 40,000 lb on March 5, 9 and 12 fit and feed the birds. They
  leave 19,488 lb, which the ticket prefers to hungry birds.

**2. Booking a load just as the page advises can add a truck that the birds don't need.**

- Input: day 40, 51,000 lb in the bins, a smallest load of 24,000 lb and a mill that's closed on
  Saturday. It suggests 25,000 lb on Thursday and 24,000 lb on Friday, with 208 lb left. Press Book
  on Friday's row, and save it unchanged.
- Right: Thursday stays at 25,000 lb and 208 lb is left, since nothing has changed. README.md allows
  no more than the bins, the bookings or the smallest load force, and the first plan shows that they
  force none.
- Seen: Thursday drops to 24,000 lb, a third load of 24,000 lb appears on March 8, and 23,208 lb
  will be left. The warning blames the smallest load, and says that the birds need 792 lb of it.
- Taking a warning's advice does it too. Take day 33, 18,000 lb in the bins, a smallest load of
  30,000 lb and the same mill. The warning says that 1,656 lb will be left, and to ask for
  28,344 lb on March 12. Book that as Withdrawal. Nothing should be left, but now 17,500 lb will be,
  and she's told to ask for another short load on March 15.
- I never saw it from booking a plan's first suggestion.

**3. It lets the bins run dry where one ordinary load would feed the birds.**

- Input: day 42, 17,000 lb in the bins, a smallest load of 30,000 lb and a mill that's closed on
  Saturday. Withdrawal is booked: 6,000 lb for Wednesday, and 46,000 lb for Sunday.
- Right: 44,500 lb on Tuesday, or some other plan that feeds them. Booked by hand, that load fits,
  crowds neither booking and ends the dry warning. It leaves just what a smallest load of 0 does,
  and the ticket says that feed left over is better than hungry birds.
- Seen: 39,500 lb today, and "The bins will run dry on Sat, Mar 6. The mill's smallest load is too
  much for Fri, Mar 5." It was one of about 15,000 such plans that I searched.

**4. After an unreadable book, a half-filled page turns up in a different flock.**

- Input: with one flock, at day 10, type 44 under Dead and don't save. Damage the stored book and
  reload. Restore a backup of another flock, which is at day 12.
- Right: the restored flock has no unsaved page. README.md says that a restore leaves those of the
  old flocks behind.
- Seen: its Today says "Day 10 has unsaved changes", and that page has 44 dead, ready to save.

### For the owner to decide

These follow the ticket or README.md, but could hurt her.

- **Should one fuller load replace two smallest ones?** On day 42, with 41,000 lb in the bins and a
  smallest load of 24,000 lb, it suggests 24,000 lb twice and leaves 10,208 lb. One load of
  38,000 lb on Thursday leaves 208 lb, though it uses the spare day. With 44,000 lb, a smallest load
  of 30,000 lb and no Saturdays, it fills the bins to within 160 lb and leaves 25,208 lb, where
  35,000 lb on Thursday leaves 208 lb. Each time the warning blames the smallest load. About 1 plan
  in 40 left feed over where another would have left under 500 lb.
- **Should an overfull log hide the warning about medicated feed?** On day 41, with a level of
  30,000 lb on day 39 and 48,000 lb of Finisher logged on day 40, some 57,000 lb of Finisher will
  run into the withdrawal days. She's told only that the plan may be short of feed.
- **Finisher that really comes after Withdrawal has to be logged as Withdrawal.** Then nothing warns
  that it will be eaten in the withdrawal days. I tried 20,000 lb on day 43.
- **A booked load that comes a day early counts twice, with no warning.** On day 42, with 20,000 lb
  in the bins, log today the 20,000 lb that's booked for Tuesday. The next suggestion is for Friday,
  though the real bins run dry on Thursday.
- **A made-up load can keep the birds on Starter for days too long, with no warning.** On day 0, with
  empty bins, a smallest load of 40,000 lb and 20,000 lb of Starter booked for day 7, it suggests
  40,000 lb of Starter. Grower is due on day 15, and 12,816 lb of Starter is still there on day 19.
- **A thinning can't be entered ahead.** On day 42, with 45,000 lb in the bins and 34,000 lb booked
  for Thursday on 3 days' notice, removing 8,000 birds leaves 26,472 lb over. She's warned only then.
- **Once she books a made-up load in full, she's told to call the mill and change it,** though the
  mill won't send less. In the ticket's case 2, the warning no longer says what the birds need.
