# Chicken House Daily Book

A poultry grower's daily log. It bends the company's growth curve to her flock, flags sudden drops
in drinking, forecasts the pickup weight, and sizes feed orders so that the bins neither run dry nor
end up full. It runs in the browser with no server, and keeps the book there.

It's written in Stet, whose pages are experimental. It has been tried only in Chromium, and not on a
real farm.

    stet run --watch    # serves it at http://127.0.0.1:8080
    stet test           # runs the tests, some of them in Chromium
    stet prove          # proves the claims
    stet release        # writes the site to site/dist

Serve site/dist at the top of a site, with index.html for any address that isn't a file.

## Using it

It opens on a sample farm, which isn't saved. **Start your own flock** asks for the birds, the bins,
the mill's days, notice and smallest load, and the company's curve. The curve that's filled in is
only a typical one.

- **Today** has the day's page, for losses, water, and any sample weight, delivery or bin level.
  The alerts, the forecast and the charts are beside it. Record the pickup here too.
- **Feed** has the suggested deliveries, to copy for the mill, and the bins' level up to pickup.
  Book a load here once it's ordered, and change, move or cancel it.
- **Compare** holds the flock against the six before it, at an age that you pick.
- **Log** has every page, to correct or to download as CSV.
- **Flocks** lists the book, and downloads or restores a backup. There's no other copy.

## The rules, and what's proved

**Live birds equal those placed, less all recorded losses and removals.** It's proved that the count
on any day is just that sum and is never negative, and that a corrected or erased page changes it by
exactly the difference. Closing or reopening a flock keeps its pages and its count, and adding,
changing or deleting one leaves the others alone. A restore keeps each of the backup's flocks as it
is, under an id that the book hasn't used. A page is refused only if it takes more birds than there
are, has a feed out of order or is after pickup. The form also refuses figures that can only be
slips, which is only tested.

**A suggested delivery never exceeds the bin space expected that day.** It's proved, of the plan
that the screens use, that each one fits on top of that morning's expected level. The plan has every
day that's left before pickup, and opens at the level that the log's readings and deliveries give,
less what the birds are reckoned to have eaten. Each later level follows from the day before.

**A suggestion never crowds out a booked load, and is never inside the notice.** It's proved that
none falls on the day of a booking that counts, or sooner than the notice from today. Each such
booking either fits the bins, or finds no more in them than it would if nothing were suggested.

**The mill can send every suggestion.** It's proved that each one splits into trucks that carry from
the smallest load up to a full truck, counting all of its feeds together. It's also proved that:

- If the mill can send the plan for a smallest load of 0, that plan is used unchanged.
- A load is suggested only if the birds would run out before pickup without more. It brings less
  than 500 lb beyond what they need, unless each of its trucks has exactly the smallest load. Then
  it brings less than one such load beyond it.

That the suggestion before a made-up load gives up all it can, and that no plan with fewer trucks
would leave less, are only tested, against a search of the ways to order. So are the dates and the
pounds in the warnings about the smallest load.

**Only she changes a booking, and no load counts twice.** It's proved that saving or erasing a page,
dismissing an alert, changing the setup, and closing or reopening a flock all leave its bookings
alone, and that none of them is refused because of one. Booking, moving or canceling a load changes
nothing else. A booking is accepted, and counts, just when the rules below say so. One that counts
is in the plan in full, on a day that has no logged delivery. That covers only a load that comes on
its booked day: one that comes early does count twice, until she cancels the booking or its day goes
by. It's proved that bookings don't affect the bins' past levels or the comparisons. That they don't
affect a flock's results, and that each one that's set aside has a warning, is only tested.

**Feeds stay in their proper order:** Starter, Grower, Finisher, Withdrawal. It's proved that the
log never goes back to an earlier feed, and that the suggestions and the bookings that count go on
in order from the last feed delivered. If the birds eat what's forecast, it's also proved that:

- No feed is suggested too early. There's enough for the earlier feeds' days first, unless the log
  or a booking has already gone past them. Withdrawal alone may start early, by a day and less than
  500 lb.
- No suggested feed but Withdrawal is left for the withdrawal days or the day before them, which is
  the withdrawal margin. A suggestion doesn't push booked earlier feed into those days either,
  except by less than 500 lb so that the birds last until that booking.
- A suggestion takes a feed less than 500 lb past its own days, counting what's booked. There are
  two exceptions. Before a booking of that feed, it may bring enough to last until she can order
  again after a booking. And a feed that's booked, or is the program's last, may go over by less
  than the smallest load, which can be several days' feed.

Feed that she logs or books herself can still be eaten too early, or in the withdrawal days. It's
proved that on a withdrawal day, the pounds to warn of are at least the earlier feed that's reckoned
to have been there that morning, plus any that came. Saving that day's page doesn't change the
morning's share. Reckoning that share, showing the warning, and the warnings on the days before are
only tested.

**Flocks are compared only at equal ages.** It's proved that the flock's figure, those that it's
averaged against and the side-by-side rows are all taken at one age, and that a flock which wasn't
logged that far has no figure and isn't in the average. For one that was, nothing on a later page
changes its weight, losses, water or feed at that age. Only flocks that were placed earlier are
compared. That they're the latest six is only tested, and so is the chart.

These are proved too:

- If the birds eat what's forecast, the plan never lets the bins run dry, on two conditions. There
  has to be enough until the first day that it can order for. And from each such day to the next,
  the feed that the birds need has to fit with 500 lb to spare, or the smallest load if that's more.
  It has to fit in the bins beside the bookings, and before the margin while earlier feed is booked.
  A large smallest load often fails that condition. The bins may then run dry, with a warning, even
  where another way of ordering would have fed the birds. The proof also takes the smallest load to
  fit a truck, which Setup checks.
- It orders only for the mill's days. Finding those from the calendar is only tested.
- A plan that suggests anything expects less than 500 lb to be left at pickup, or less than the
  smallest load if that's more. That's on top of what the bookings alone would leave, if the bins
  were empty now. So with a smallest load, the proof allows nearly a whole load to be left.
- A day's feed is the company's figure for that many birds, scaled by the curve's bend and by the
  appetite that the bin readings show. The birds that are forecast are no more than are alive, and
  no fewer than a loss of 2 in 1,000 for each day of age would leave. Their exact number is only
  tested.
- Where the levels and the curve's bend since them point the same way, only the larger counts.
  Otherwise the appetite counts in full.
- The latest two levels are found to disagree with the log just when the rule below says so, and
  then the later one leaves the appetite as it was. The days and pounds in the warning are only
  tested.
- The curve starts on target, and its bend changes only on a day with a sample. One that's taken n
  days after the last, or after placement, closes n parts in n + 3 of the gap. So after day 0 it
  pulls at least a quarter of the way, rounded down, and never past itself. A sample counts as
  50% to 150% of target.
- Samples that are all at or over target never bend the curve under it, nor the other way round.
  Once a flock is weighed after day 0, it isn't on target if every sample was 1% or more light, or
  if every one was as heavy.
- A day is flagged just when its water is 10% or more below what was expected, unless it's the day
  of pickup or none was expected. What's expected is one of the last week's readings, if there's
  any. Picking the reading, and scaling it, are only tested.
- An open flock has a water alert just while some flagged day hasn't been dismissed, and it has the
  latest such day's own figures. Dismissing adds just the days that are flagged. A change to a day's
  water undoes that day's dismissal, and no other change to the log or the setup does.
- In a closed flock's results, each bird that was placed is counted once, as lost, removed earlier
  or picked up. Those removed on the day of pickup were picked up, and weigh what the plant says.
  Those removed earlier weigh what this flock's curve says for their day. Dividing the feed by that
  weight is only tested.

It's proved that working out the bins' past levels, a flock's figure or the water alert can't panic.
The other proofs, including the plan's, say nothing about a call that panics. No proof says that
real birds will eat or grow as forecast.

No proof keeps a suggestion to one truck, leaves the top of the bins free or keeps a day's feed
spare. Those are only tested, and bug 8 in REVIEWS.md has a small truck that breaks the first.

These are only tested too, mostly against figures that were worked out by hand: the pickup forecast,
the warnings of a level or a booking that the bins can't hold, which booking a warning names, the
last day to order, the reminder of unsaved pages, saving, backup files, the download of an
unreadable book, and what the screens pass to the rules and show.

## Where the brief was silent

- Weights are in pounds and water is in gallons. The day of placement is day 0, and the last is 70.
- A house's bins count as one store, whose oldest feed is eaten first. A bin level is for the end of
  its day, and replaces the estimate. Two of them also adjust the flock's appetite, by up to 25%.
  The days next to a level of 0 can raise it but not lower it, since the birds may have gone without.
- Two levels in a row disagree with the log if the feed that went between them is off what the
  flock's curve expects by more than a quarter, and also by more than a tenth of what the bins hold.
  Next to a level of 0, only too much counts. Such a stretch doesn't move the appetite, though its
  levels still replace the estimate. While an open flock's latest two disagree, Today and Feed say
  so. **A smaller slip passes as appetite, and a real change this large is taken for a slip.**
- If the levels say that the birds eat more, and a sample then bends the curve up, they're fed for
  the larger of the two and not for both. It's the same for less. The curve is held against its
  average over the days that the levels cover, and the weight forecast isn't affected. **So birds
  that had a large appetite, and only then grew heavy, are fed too little until later levels show
  it,** and the other way round. If the two point opposite ways, both count.
- A log that puts more in the bins than they hold gets a warning, until it's corrected or a level is
  logged. Meanwhile the warnings about too much feed, including a booking that won't fit, are held
  back.
- A sample pulls the curve 70% of the way after a week, and 25% after a day. One on day 0 doesn't
  move it, so a flock has no weight to compare until it's weighed after that.
- Expected water is the middle of the last three readings, or the higher of two, scaled for the
  birds' number and growth. A reading that's over a week old isn't used.
- A drop's alert stays until she dismisses it, whatever the birds drink later. Dismissing covers the
  days that are flagged just then, in that flock, and they stay flagged in the log and the chart. A
  day stays dismissed until its own water is changed or erased, even if a correction to another day
  takes its flag away and puts it back. Dismissals are part of the book, and so of a backup.
- The forecast carries the usual daily loss forward, up to 2 birds in 1,000. It doesn't know of a
  thinning until that's logged. Birds aren't fed on the day of pickup.
- If birds were removed before the day of pickup, the feed for each pound says that it's partly
  estimated. The pickup forecast counts only live birds, even on the day of pickup.
- The day of pickup is only part of a day, so its water and feed aren't compared.
- A delivery comes in the morning, in steps of 500 lb, and may have several feeds. It's timed to
  keep a day's feed spare. It leaves the top twentieth of the bins free, then and when a booking
  comes, and is one truck at most, unless the birds would otherwise go hungry. The spare day and the
  twentieth may also give way to save a truck, as described under Needless trucks.
- Earlier feed may be medicated, so it's ordered to run out a day before the withdrawal days,
  rounded down, and Withdrawal makes up the difference. With no withdrawal days there's no margin.
  The warning of earlier feed in the bins counts from the real first withdrawal day.
- Until a withdrawal day is over, that warning counts the earlier feed that was there that morning
  or came that day, whatever its page has. The morning's level is as it stood the night before. If
  the page's own level shows more, that counts instead. Saving today's delivery never hides the
  warning if it fits the bins, though a booking that it fills or sets aside no longer counts. Before
  the withdrawal days the warning is a forecast, so a page's level or its losses can still end it.
- On the last day of feeding, the warnings of empty bins, overfull bins and leftover feed still
  apply once its page has a delivery or a level. Bins that end that day empty get no warning if, by
  the book, the birds had all they needed.
- No delivery is planned before day 0. Until the chicks come, if the feed on hand won't last to the
  mill's first day, the warning says to have Starter brought beforehand and to enter it in Setup.
- A suggestion counts for nothing until it's booked or its delivery is logged. Today's stays until
  today's page has a delivery or a bin level.
- A delivery that's out of order is refused, even if the mill really sent it. Log it as the feed
  that was due, with a note.
- A feed that's logged too early is accepted. Today and Feed warn of it while the birds are forecast
  to eat it, today or later, more than three days before it's due. That counts the loads of it that
  the plan goes on to suggest. A feed with no days in the program counts as due when the next feed
  is, or else at pickup.
- A half-filled day's page or setup is kept until it's saved, but counts for nothing. Today lists
  each of the flock's earlier days that has such a page, until it's saved or discarded. Restoring a
  backup leaves those of the old flocks behind.
- A saved book that can't be read is kept, even after a new flock or a restore, and Flocks offers to
  download it exactly as it was stored.
- A tab opens at the newest flock that's in the house, and stays on it until she picks another.
- Reopening a flock erases its pickup weight and leftover, and so asks first. It keeps the pickup
  age that was recorded, which Setup can change.

## The mill's notice, and bookings

- The notice is from 0 to 7 calendar days, and the next flock inherits it. Nothing is suggested
  sooner than that from today. With a notice, each suggestion shows its last day to order, and Today
  says what must be ordered today. If the bins run dry inside it, she's told to call the mill now.
- A booking is a date and whole pounds of one or more feeds, and only she changes it. It may be for
  any day from today, or day 0, until the day before pickup. It's refused if it has no feed, if it's
  out of order with the log or with a booking that counts, or if its day has a booking, a delivery
  or a bin level. One that won't fit is accepted, with a warning.
- The plan counts each booking in full on its morning. No suggestion falls on its day, takes space
  that it needs or is out of order with it. Booked feed counts toward each feed's days and the
  withdrawal margin. Within those limits the birds are kept fed, and less than 500 lb is left at
  pickup beyond what the bins, the bookings or the smallest load force.
- A booking is filled just while its own day's page has a saved delivery, of any feed or size. Then
  only the log counts, and Feed doesn't list it. **A delivery on another day doesn't fill it.** So
  if a load comes early she has to cancel its booking, or the plan expects a second load. That goes
  too for a change to the placement date, which moves the logged pages and not the bookings.
- An unfilled booking is set aside while its date has gone by, its page has a bin level, it's out of
  order with the log, or it's before day 0 or on or after pickup. It keeps its date and counts for
  nothing, so a suggestion may fall on its day. Today and Feed say why, unless the flock is closed.
- Two bookings can come to be out of order, if one was made while the other was set aside. Then the
  later one is set aside, as it would be once the earlier one was logged.
- To last until a booking, Starter or Grower may be suggested past its own days, since nothing later
  would be in order. But no earlier feed is suggested for the withdrawal days or the day before
  them, even then. She gets the dry warning instead.
- Nor does a suggestion push booked earlier feed into those days, except by the part of 500 lb
  that's rounded up so that the birds last until that booking.
- At the last chance before a booking of a later feed, the earlier feeds are topped up if they're
  short by more than a day, and there's room for more than a day of them.
- The warning of leftover feed names the last booking, unless the smallest load is the cause. That
  of earlier feed in the withdrawal days names the last booking of such feed. That of feed eaten too
  early names the feed's first.

## The mill's smallest load

- It's a multiple of 500 lb, from 0 up to what a truck holds, and the next flock inherits it. A
  first flock and older books start with 0. She may book or log a load of any size.
- Every suggestion splits into trucks that each carry from the smallest load up to a full truck,
  counting all of its feeds together. If the plan for a smallest load of 0 does so, it's left as it
  is.
- A load that's too small for its trucks is made up rather than dropped, and the later suggestions
  shrink to match. If that would leave more at pickup, the suggestion before the last gives up as
  much of the difference as it can, and then the one before that. The loads after it may then come
  sooner. It keeps the smallest load, what the birds need until the next, and any feed that a
  booking in between passes.
- The extra is whichever feed is due next, or the program's last. Before a booking it can't be a
  later feed than the booking's, so a made-up load may take Starter or Grower past its days.
- Making up never overfills the bins, crowds a booking or breaks the withdrawal margin. A load that
  doesn't fit yet waits, even if that uses the spare day. It takes the top twentieth of the bins
  only if the birds would otherwise go hungry, or to save a truck.
- Earlier suggestions are resized so that a later one will fit in time. If that can't be done, she
  gets the dry warning, which names the day to ask for a short load if one would fit. That may be on
  top of a full truck, if the bins have no room for two.
- When making a load up is why 500 lb or more will be left, the leftover warning gives its date and
  the pounds that the birds need from it, and says nothing of changing or canceling. If a booking
  would leave 500 lb or more even with a short load, the warning names them both. Once she books
  a made-up load, it's a booking like any other, and the warning names it as one.

## Needless trucks

Where fewer trucks would feed the birds and leave less, those are suggested. **The spare day gives
way first, and then the top twentieth of the bins.** Nothing else does, and a delivery on two trucks
counts as two. The search may also settle on as many trucks, if they leave less and keep the top
twentieth free.

A truck that could be done without can remain in these kinds of plan:

- Fewer trucks would leave no less, as is always so with a smallest load of 0.
- It comes before the last day that the bins run dry. Only the days after that are searched.
- Saving it would take a second truck on a day that has none now, or that could last until the next
  chance to order without it.
- Saving it would cut an earlier feed's days by 500 lb or more before a booking of a later feed, or
  take a booked feed further past its days.
- It could only be swapped for another truck, which would take the top twentieth. So booking a later
  suggestion from a plan that fills the bins that far can still leave more at pickup, though with no
  more trucks. The warning then blames the smallest load.

## The code

In site/src, rules/ has the rules and their claims, with no state or views. farm.stet has the state,
screens/ has the screens, and parts/ has the chart and the drawings. saved/ records the book's
layout, so that a later change can't lose anyone's flocks.

The page uses Stet's look, data tables, dialogs, toasts, tabs, icons, drafts and file button. It
leaves out these parts:

- data_table's grid, since a day's figures are checked and saved together, in a form.
- Tooltips, since a chart reads out a day in its legend, which works under a finger and with the
  arrow keys too.
- extra/zoomable, since a chart has 70 days at most, and they all fit.
- extra/undo, since any page can be corrected, and deleting asks first.
