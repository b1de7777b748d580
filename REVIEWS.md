# Reviews

## 2027-01-09, after "Repeat a day every week" (86f638d)
One small bug, on the page. I found no wrong amount, lost data or panic, and no way to reach what's someone else's. The examples use the ticket's district, where "the round" is Home, Birch, Cedar, Home.

### Bug: an unticked date in the repeat list ticks itself again
- **Input.** Ann has the round on 3 February, and opens "Repeat weekly". On another device she logs Home, Cedar, Home on the 17th, and the list shows the 17th unticked. She then deletes that day on the other device, and presses "Save ticked dates" in the list.
- **Right answer.** The 17th stays unticked, so saving gives three days, 17.4 miles and $12.62. NOTES.md says that a ticked date that changes "is unticked", and that "a change to an unticked date stops nothing, and never ticks it".
- **What it did.** The deletion ticked the 17th. The first press was stopped with "this has changed since you opened it", which she'd expect after the earlier change anyway. The second saved the round on the date that she had just deleted, for four days, 23.2 miles and $16.82.
- **It can also replace a day.** She ticks the 17th, which has Home, Cedar, Home and a note. Its route is changed elsewhere, which unticks it, and then changed back. It's ticked again as "Replaces", and the second press erases that day and its note. Sending February and taking it back likewise unticks its dates and then ticks them again.
- The tick is on the screen and one save is stopped, so a careful traveler would catch it.

### For the owner to decide
Each was seen, and may be as you want it. The first could cost someone their pay.
1. **The ready list forgets what was unticked.** The clerk unticks Bo's claim ($16.10 is left), opens Ann's to check it, and goes Back. Both are ticked again ($22.05), with no notice, as they are after a reload. A run can't be undone. In the first run that README.md advises after an upgrade, which isn't sent to payroll, this would mark an unpaid claim as paid. The repeat list forgets an unticked holiday in the same way, as NOTES.md says.
2. **Two days can give the clerk exact distances from home.** Home, Cedar, Home pays 8.2, and Alder, Cedar, Home pays 5.6. With the chart's 7.5, Ann lives 6.0 from Alder and 10.1 from Cedar. She's warned before sending, but can't claim such a day without giving that away. Ordinary days give the differences between her distances.
3. **A clerk can pay themselves.** Cy invited cy+2@example.com as a traveler, sent a claim from it, accepted it and put it in a run, with nobody else involved.
4. **A repeat makes a late claim without saying so.** With February accepted, repeating 27 January until 28 February starts February's four Wednesdays ticked. Neither the list nor its report mentions the late claim 2 that they make. It still has to be sent.
5. **An accepted day can't be corrected,** so a stop that was left out of it can't be claimed in the app.
6. **A run's spreadsheet downloads again with no warning,** so payroll could get it twice.
7. **Blanking a distance tells the clerk whether anyone has driven it** in a claim that isn't sent, though not who or when.
8. **A day can be any age, but the rate form goes back only 24 months.** A day in the year 1026 was saved. An older month that has no rate can't be given one on the page.
9. **At 1,100 px wide, the ready list hides Amount** off its right edge, and cuts names to about nine letters.

### What I tried
- **The built server,** with 150 schools, 31 lists and 300 random days of up to 40 stops, repeated into 931. Each repeat was sent four times at once, and then by another traveler, a clerk and a stranger. After a kill and a restart, all 49 months matched a separate calculation to the cent, and so did their pay run and its spreadsheet. Of four callers making that run at once, one did.
- **Edges:** the years 0 and 9999, a leap day, an evening when the district's date isn't UTC's, claim numbers of 0 and below, and inviting a member again. 1,200 unsent months took 1.2 s to list.
- **The page:** changes from another device under an open repeat list, Back, reloads, a double press, lost replies, a date typed by key, a tab left open past midnight, and unsaved days on a repeated date. Also a school added under an open form, odd numbers, blank names and names that look like formulas, 130 ready claims on a phone, and printing a full month.
- **Not tried:** README.md's limits of 25,000 claims in a run and a thousand lists, and upgrading old data.

## 2027-01-09, a second look at the same code (88101b1)
I found no new bug. The one above is still open, since no code has changed. I looked where that review didn't, mostly with real Chromium on the built server. The examples use the same district.

### For the owner to decide
Each was seen, and may be as you want it. The first three can make a payment wrong.
1. **A month is sent with no word of a day that's ticked but not saved.** Ann has Home, Birch, Home on 2 December. She adds Cedar, sees 5.8 payable miles, and leaves by the link to December without pressing "Save day". Nothing asks her then, and neither the month nor its preview mentions the unsaved stop, though both show the saved route. It's accepted at 0.0, and the date is then locked, so no late claim can mend it. Only that day's own screen says that it "hasn't been saved".
2. **A move that's entered late stops at the next new base.** Bo adds Birch as his base from 1 December, which copies his distances. He then adds a move from 15 November, with Birch 6.5 and Cedar 9.0. December is still worked out from the old house, so Home, Cedar, Home pays 15.2 and not 5.0. The form says that the move covers 15 to 30 November, but not that the later list needs correcting.
3. **A rate of 7.25, typed for 0.725, is saved without a question.** Only $10 a mile or more is refused as too much.
4. **"Keep mine" replaces a route that she hasn't been shown.** If a day was saved on another device while she had unsaved stops for it, its editor shows just those stops. Saving asks "Keep mine" or "Use theirs", without saying what theirs is.
5. **A clerk who travels isn't reminded of their own unsent months on opening the app,** as NOTES.md says travelers are. They start on Review, and the reminder is under "My miles".
6. **Someone who has left stays on the clerk's list.** With Bo disabled, his returned claim stays under "Returned, and not sent again yet", and the clerk has no way to clear it. The distances that only his unsent days need are still asked for.
7. **Two travelers with one name look the same** in the inbox, which shows no email. The spreadsheet tells them apart.
8. **"Save distances" drops the other form on a school's screen.** A new name is quoted as unsaved, but switching on "Closed" is lost without a word.
9. **At 820 px wide, as on an upright tablet,** a claim with two bases has each day's payable miles off the right edge, and the inbox overflows too. A name of 36 characters pushes "Sign out" out of the sidebar.

### What I tried
- **Upgrading.** I built four earlier releases, and saved accepted, waiting, returned, taken-back and unsent months in each. I upgraded each straight to today's, and the first also through all the others. Every figure and lock held, through a move, a late claim, a pay run and a restart. The three older builds refused to start on the upgraded data, and left it whole.
- **README.md's limits.** A run of 24,000 claims was made from the page in about a second, with the right totals and all of its spreadsheet's rows. A thousand lists of 150 schools took 18 s to add, and left a folder of 34 MB.
- **Running it:** a journal that's cut short or missing, a second server on the same folder, a misspelled TZ, ADMIN_EMAIL set to a traveler's address, and a mail relay that's down until after a restart. Nothing was lost silently.
- **Accounts and shared computers:** odd and repeated addresses, a disabled person's link, changing a password with two sessions, Back and a second tab after signing out, signing out offline, and a clerk signing in over a traveler's ended session. A search of Chromium's profile found none of the home distances, or the list's date, that I had typed.
- **The page:** double clicks, Back or another person's change under an open question, saving offline or slowly, moving a repeated stop by key, a two-digit year, five other languages, and seven widths. Also sorting and range-ticking the ready list, a restart under it, and printing a run of 150 claims. Up to 150 random steps from each of 11 addresses caused no panic.
- **Not tried:** the Dockerfile and out/backup, since `stet deploy` needs tools that aren't installed here, and for the same reason `stet release --verify` built the release but couldn't verify it. Nor did I try a run of over 25,000 claims, or any browser but Chromium.
