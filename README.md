# Chicken House Daily Book

This is a poultry grower's daily log. It bends the company's growth curve to her flock, flags sudden
drops in drinking, forecasts the pickup weight, and sizes feed orders so that the bins neither run
dry nor end up full. It runs in the browser with no server, and keeps the book there.

To start it, run the first of these commands and open the address.

    stet run --watch    # serves it at http://127.0.0.1:8080
    stet test           # runs the tests, some of them in Chromium
    stet prove          # proves the claims
    stet release        # writes the site to site/dist

To publish it, serve site/dist at the top of a site, with index.html for any address that isn't a
file. It's written in Stet, whose pages are experimental. It has been tried only in Chromium, and
not on a real farm.

## From a day's log to a feed order

Each day she fills in a page on **Today**, which also has the alerts, the forecast and the charts.
**Feed** then suggests the deliveries up to pickup. She orders one from the mill and books it, and
the rest of the plan works around it.

The page opens on a sample farm, which isn't saved. This example gives the same figures on any day.
It keeps the typical house and curve, where a grower would enter her own and her company's.

1. **Start a flock.** Press "Start your own flock". The form has 24,000 birds and bins of 60,000 lb.
   Set "Placed on" to a week ago today, "Starter on hand" to 20,000 and "Mill's notice" to 3, and
   tick "Sun". Press "Start the flock", and Today opens at "Flock 1, day 7 of 49".
2. **Log the day.** Enter 20 dead, 420 gallons of water, a sample weight of 0.46 and a bin level of
   9,000. Press "Save day 7". There are now 23,980 live birds. They weigh 0.45 lb, which is 3.1%
   over target, and the pickup forecast is 7.89 lb. A reminder says "Order 12,000 lb Starter +
   36,000 lb Grower today."
3. **Read the suggestion.** Open Feed. The 9,000 lb lasts 3 full days, and the birds will eat
   2,223 lb tomorrow. There's 291,500 lb still to order, in 7 deliveries, and 339 lb will be left at
   pickup. The first row is the load in the reminder. It brings 48,000 lb on day 10, when the bins
   will have room for 55,691 lb.
4. **Book it.** The page doesn't tell the mill, so she calls them, or uses "Copy for the mill". Then
   press "Book" on that row, and "Save the booking". The row now says "Booked", 243,500 lb is still
   to order in 6 deliveries, and the reminder on Today is gone.

When the truck comes, "It came" fills its feed in on that day's page, ready to save. When the birds
leave, she records the pickup on Today. There are three more screens:

- **Compare** holds the flock against the six before it, at an age that she picks.
- **Log** has every page, to correct or to download as CSV.
- **Flocks** lists the book, and downloads or restores a backup. There's no other copy of the book.

## What's proved, and what's only tested

These are proved for every input, with the allowances that the rules below give.

- **Live birds equal those placed, less all recorded losses and removals,** and are never negative.
  A closed flock's results count each bird once.
- **A suggestion fits the bin space that's expected that day.** It crowds out no booking, keeps to
  the mill's days and notice, and splits into trucks that the mill will send.
- **Feeds stay in their order,** in the log and in the plan. If the birds eat what's forecast, no
  feed is suggested too early or too late, and only Withdrawal is suggested for the withdrawal days.
- **If the birds eat what's forecast, the bins don't run dry,** so long as there's enough until the
  first day to order for, and the feed from each such day to the next fits with room to spare.
- **A plan that suggests anything leaves less than 500 lb at pickup,** or less than the smallest
  load if that's more. That's on top of what the bookings alone would leave in empty bins.
- **Only she changes a booking,** and one that counts is in the plan once, in full.
- **Flocks are compared only at equal ages,** and no later page changes a figure that one has.
- **A drop in drinking is flagged,** and an open flock has an alert until she dismisses it.
- **The bins' levels, the appetite, the curve's bend and a day's feed follow from the log** as the
  rules say.
- **Changing one flock leaves the others alone,** and a restore keeps each of the backup's as it is.

The rest is only tested, against figures worked out by hand or a search of the ways to order.

- That includes keeping a suggestion to one truck, the top of the bins free and a day's feed spare,
  and that earlier loads give up all they can and no truck is needless.
- The warnings about feed are tested, with their dates, pounds and causes. It's proved that on a
  withdrawal day the pounds to warn of cover the earlier feed that's reckoned to be there, but that
  reckoning is only tested.
- So are the pickup forecast, the exact number of birds that are forecast, the expected water, the
  feed for each pound, finding the mill's days in the calendar, picking the latest six flocks, and
  that bookings don't affect a flock's results.
- So are the forms' checks for slips, saving, backups, unsaved pages, and all that the screens pass
  to the rules and show.

Working out past bin levels, a compared figure or the water alert is proved never to panic. The
other proofs, including the plan's, say nothing about a call that panics. No proof says that real
birds will eat or grow as forecast.

## The rules

Weights are in pounds and water is in gallons. The day of placement is day 0, and the last is 70.

### The log

- The log refuses a page only if it takes more birds than there are, has a feed out of order or is
  after pickup. The form also refuses figures that can only be slips.
- Correcting or erasing a page changes the count of live birds by exactly the difference.
- Feeds go Starter, Grower, Finisher, Withdrawal. A delivery that's out of order is refused, even if
  the mill really sent it. She has to log it as the feed that was due, with a note.
- A half-filled page or setup is kept, but counts for nothing until it's saved. Today lists each of
  the flock's earlier days that has such a page, until it's saved or discarded.

### Growth and the forecast

- The curve starts on target, and bends only on a day with a sample. A sample that's taken n days
  after the last, or after placement, closes n parts in n + 3 of the gap, rounded down. That's 25%
  after a day and 70% after a week. A sample counts as 50% to 150% of target.
- The curve is never pulled past a sample. So samples that are all at or over target never bend it
  under, nor the other way round. A flock that's weighed after day 0 isn't on target if every sample
  was 1% or more light, or if every one was as heavy.
- A sample on day 0 doesn't move the curve, so a flock has no weight to compare until a later one.
- The forecast carries the usual daily loss forward, up to 2 birds in 1,000. It counts only live
  birds, even on the day of pickup.

### Water

- A day is flagged when its water is 10% or more below what was expected, unless it's the day of
  pickup or none was expected.
- What's expected is the middle of the last three readings, or the higher of two, scaled for the
  birds' number and growth. A reading that's over a week old isn't used.
- An open flock's alert shows the latest flagged day that she hasn't dismissed, whatever the birds
  drink later. Dismissing covers the days that are flagged just then, in that flock, and they stay
  flagged in the log and the chart.
- A day stays dismissed until its own water is changed or erased, even if a correction to another
  day takes its flag away and puts it back. Dismissals are part of the book, and so of a backup.

### The bins and the appetite

- A house's bins count as one store, whose oldest feed is eaten first. Each day's level is the night
  before's, plus what came and less what was eaten. A logged level is for the end of its day, and
  replaces that estimate.
- A day's feed is the company's figure for that many birds, scaled by the curve's bend and by the
  appetite. Birds aren't fed on the day of pickup.
- Two or more levels adjust the appetite, by up to 25%. The days next to a level of 0 can raise it
  but not lower it, since the birds may have gone without.
- Two levels in a row disagree with the log if the feed that went between them is off what the
  flock's curve expects by more than a quarter, and also by more than a tenth of what the bins hold.
  Next to a level of 0, only too much counts. Such a stretch doesn't move the appetite, though its
  levels still replace the estimate.
- If the levels say that the birds eat more, and a sample then bends the curve up, they're fed for
  the larger of the two and not for both. It's the same for less. If the two point opposite ways,
  both count. The curve is held against its average over the days that the levels cover, and the
  weight forecast isn't affected.

### Suggestions

- The plan covers every day that's left before pickup, and none before day 0. Today stays in it
  until today's page has a delivery or a bin level.
- A suggestion counts for nothing until it's booked or its delivery is logged.
- A delivery comes in the morning of a mill's day, in steps of 500 lb, and may have several feeds.
  It always fits on top of that morning's level.
- It's timed to keep a day's feed spare. It leaves the top twentieth of the bins free, then and when
  a booking comes, and is one truck at most, unless the birds would otherwise go hungry. The spare
  day and the twentieth may also give way for the smallest load, as described below.
- The mill's notice is from 0 to 7 calendar days, and the next flock inherits it. Nothing is
  suggested sooner than that from today. With a notice, each suggestion shows its last day to order,
  and Today says what must be ordered today.
- A load is suggested only if the birds would run out before pickup without more. Less than 500 lb
  is left at pickup, beyond what the bins, the bookings or the smallest load force.
- The birds are kept fed within the other rules. A plan is sure not to run dry if there's enough
  until the first day to order for, and the feed from each such day to the next fits with 500 lb to
  spare, or the smallest load if that's more. It has to fit in the bins beside the bookings, and
  before the withdrawal margin while earlier feed is booked. The smallest load has to fit a truck
  too, which Setup checks.

### Each feed's days, and the withdrawal margin

- Suggestions and the bookings that count go on in order from the last feed that was delivered.
  Booked feed counts toward each feed's days, and toward the margin.
- No feed is suggested until there's enough for the earlier feeds' days, unless the log or a booking
  has already gone past them. At the last chance before a booking of a later feed, the earlier ones
  are topped up if they're short by more than a day, and there's room for more than a day of them.
- A suggestion takes a feed less than 500 lb past its own days, with two exceptions. Before a
  booking of that feed, nothing later would be in order, so it may bring enough to last until she
  can order again after a booking. And a feed that's booked, or is the program's last, may go over
  by less than the smallest load.
- Any feed before Withdrawal may be medicated. So it's ordered to run out a day before the
  withdrawal days, rounded down, and that day is the withdrawal margin. Withdrawal makes up the
  difference, and so may start early by a day and less than 500 lb. With no withdrawal days there's
  no margin.
- No earlier feed is suggested for the margin or after it, even to last until a booking or to make
  up a load. She gets the dry warning instead. Nor does a suggestion push booked earlier feed into
  those days, except by less than 500 lb so that the birds last until that booking.
- Feed that she logs or books herself may be eaten too early, or in the withdrawal days. It's
  accepted, with a warning.

### Bookings

- A booking is a date and whole pounds of one or more feeds. She books, changes, moves or cancels it
  on Feed, and that changes nothing else in the book. No other change to a flock alters a booking,
  or is refused because of one. Bookings don't affect past levels, comparisons or results.
- It may be for any day from today, or day 0, until the day before pickup. It's refused if it has no
  feed, if it's out of order with the log or with a booking that counts, or if its day has a
  booking, a delivery or a bin level. One that won't fit is accepted, with a warning.
- The plan counts each booking in full on its morning. No suggestion falls on its day or takes space
  that it needs. So a booking either fits, or finds no more in the bins than it would if nothing
  were suggested.
- A booking is filled just while its own day's page has a saved delivery, of any feed or size. Then
  only the log counts, and Feed doesn't list it. A delivery on another day doesn't fill it.
- An unfilled booking is set aside while its date has gone by, its page has a bin level, it's out of
  order with the log, or it's before day 0 or on or after pickup. It keeps its date and counts for
  nothing, so a suggestion may fall on its day. Today and Feed say why, unless the flock is closed.
- Two bookings can come to be out of order, if one was made while the other was set aside. Then the
  later one is set aside.

### The mill's smallest load

- It's a multiple of 500 lb, from 0 up to what a truck holds, and the next flock inherits it. A
  first flock and older books start with 0. She may book or log a load of any size.
- Every suggestion splits into trucks that each carry from the smallest load up to a full truck,
  counting all of its feeds together. If the plan for a smallest load of 0 does so, it's used as it
  is.
- A load that's too small for its trucks is made up rather than dropped, and the later suggestions
  shrink to match. The extra is whichever feed is due next, or the program's last, but never a later
  feed than a booking that's still to come.
- A load brings 500 lb or more beyond what the birds need only if each of its trucks has exactly the
  smallest load, and then it brings less than one such load beyond it.
- If that would leave more at pickup, the suggestion before the last gives up as much of the
  difference as it can, and then the one before that. Each keeps the smallest load, what the birds
  need until the next, and any feed that a booking in between passes. The later loads may then come
  sooner.
- A made-up load that doesn't fit yet waits, even if that uses the spare day. It takes the top
  twentieth only if the birds would otherwise go hungry, or to save a truck. Earlier suggestions are
  resized so that it will fit in time, and if they can't be, she gets the dry warning.
- Where fewer trucks would feed the birds and leave less, those are suggested. A delivery on two
  trucks counts as two. The spare day gives way first, then the top twentieth, and nothing else.
- As many trucks may also be used, if they leave less and keep the top twentieth free. The top
  twentieth doesn't give way when no truck is saved.
- A truck isn't saved if that would leave no less, as is always so with a smallest load of 0. Nor is
  it if that would cut an earlier feed's days by 500 lb or more before a booking of a later feed, or
  take a booked feed further past its days. Nor is it by a second truck on a day that has none now,
  or that could last until the next chance without it.

### The warnings about feed

Today and Feed show the same ones.

- **The bins will run dry.** If that's inside the notice, she's told to call the mill now. If a
  short load would fit, the warning names the day to ask for one, which may be on top of a full
  truck. Until the chicks come, if the feed on hand won't last to the mill's first day, it says to
  have Starter brought beforehand and to enter it in Setup.
- **The levels are off the log.** This shows while an open flock's latest two disagree with it.
- **A feed will be eaten too early.** This shows while the birds are forecast to eat a logged or
  booked feed, today or later, more than three days before it's due. It counts the loads of that
  feed that the plan goes on to suggest, and names the feed's first booking. A feed with no days in
  the program counts as due when the next feed is, or else at pickup.
- **The log puts more in the bins than they hold.** This shows until it's corrected or a level is
  logged. Meanwhile the next three are held back, since their pounds rest on that level.
- **A booking won't fit** the space that's expected that morning.
- **Earlier feed will run into the withdrawal days.** This counts from the first of those days, and
  not from the margin, and names the last booking of such feed. Until a withdrawal day is over, it
  counts what was there that morning, as it stood the night before, and what came that day. If the
  page's own level shows more, that counts instead. Saving today's delivery never hides the warning
  if it fits the bins, though a booking that it fills or sets aside no longer counts. Before the
  withdrawal days it's a forecast, so a page's level or its losses can still end it.
- **Feed will be left over,** by 500 lb or more. If making up a load is why, the warning gives its
  date and the pounds that the birds need from it, and says nothing of changing or canceling.
  Otherwise it names the last booking, and any made-up load that adds to it.

On the last day of feeding, the warnings of empty bins, overfull bins and leftover feed still apply
once its page has a delivery or a level. Bins that end that day empty get no warning if, by the
book, the birds had all they needed.

### Pickup, comparing and the book

- Closing or reopening a flock keeps its pages and its count. Reopening erases its pickup weight and
  leftover, and so asks first. It keeps the pickup age that was recorded, which Setup can change.
- In the results, each bird is lost, removed earlier or picked up. Those removed on the day of
  pickup were picked up, and weigh what the plant says. Those removed earlier weigh what this
  flock's curve says for their day, so the feed for each pound then says that it's partly estimated.
- A flock is compared with the latest six that were placed before it, and every figure is taken at
  one age. A flock that wasn't logged that far has no figure, and isn't in the average. The day of
  pickup is only part of a day, so its water and feed aren't compared.
- A tab opens at the newest flock that's in the house, and stays on it until she picks another.
- A restore gives each of the backup's flocks an id that the book hasn't used, so that the old
  flocks' unsaved pages are left behind.
- A saved book that can't be read is kept, even after a new flock or a restore, and Flocks offers to
  download it exactly as it was stored.

## Known limits

- An overfull log hides the warning of medicated feed, even if that feed is really there.
- Finisher that comes after Withdrawal has to be logged as Withdrawal, and then nothing warns of it.
- A booked load that comes early counts twice, with no warning, until she cancels the booking or its
  day goes by. Changing the placement date can do the same, since it moves pages and not bookings.
- With a large smallest load, the bins may run dry, with a warning, where another way of ordering
  would have fed the birds.
- A made-up load can keep the birds on Starter or Grower for days too long, with no warning.
- Once she books a made-up load, the leftover warning tells her to change it, though the mill won't
  send less.
- A needless truck can remain before the last day that the bins run dry, since only the days after
  that are searched.
- Booking a later suggestion from a plan that uses the top twentieth can leave more at pickup,
  though with no more trucks. The warning then blames the smallest load.
- With a small truck, a suggestion can take two trucks where single ones would do.
- A small slip in the log passes as appetite, and a large real change is taken for a slip.
- Birds that had a large appetite, and only then grew heavy, are fed too little until later levels
  show it, and the other way round.
- A thinning can't be entered ahead, so the plan doesn't know of it until it's logged.
- Removed birds count as drinking nothing that day, so a thinning can hide a drop or cause one.
- A pickup weight isn't checked against the curve.
- Picking another flock after typing in Start a flock changes "copied from", but not the figures.
- After an unreadable book and a restore, an old unsaved page can turn up in a restored flock.
- After "Day before" and "Day after", the address keeps that day, even the next morning.

## The code

In site/src, rules/ has the rules and their claims, with no state or views. The planner starts at
rules/orders.stet, which lists its parts, and rules/feed_warnings.stet decides the warnings about
feed. farm.stet has the state, refusals.stet words the refusals, screens/ has the screens, and
parts/ has the chart and the drawings. saved/ records the book's layout, so that a later change
can't lose anyone's flocks.

The page uses Stet's look, data tables, dialogs, toasts, tabs, icons, drafts and file button. It
leaves out these parts:

- It has no data_table grid, since a day's figures are checked and saved together, in a form.
- It has no tooltips, since a chart reads out a day in its legend, which works under a finger and
  with the arrow keys too.
- It has no extra/zoomable, since a chart has 70 days at most, and they all fit.
- It has no extra/undo, since any page can be corrected, and deleting asks first.
