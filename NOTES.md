# Notes

## Open questions
1. **Is it acceptable that the clerk can work out where a traveler lives? Please decide before release.** The brief has the clerk see stops and payable miles, and the clerk knows the distances between schools. A day from home and back gives how much farther one school is from home than another. With a map, three such days can place the home: to 0.1 mile in a trial with straight roads, and less closely with real ones. A day that starts or ends at a school, or calls at home in between, can give an actual distance with no map. The app never shows one, tells travelers of the risk, and warns them on such a day. Showing the clerk only a month's total would narrow the gap, but not close it, and they couldn't check a day.
2. **Does the whole commute come off a day that doesn't start or end at home?** The brief makes no exception, so it does. Days start and end at home unless the traveler says otherwise, and the app warns them if they do.
3. **What about a day that's remembered after its month was accepted?** Accepted months are final, so it has to be settled outside the app. That includes the rest of a month that's accepted before it's over. The alternatives are to refuse an early acceptance, or to allow a second claim for the month.
4. **What about moving house, or changing base, in the middle of a month?** A month is worked out from one set of distances: those in force when it's sent. So a move also changes what an earlier month pays, if that's unsent or returned, and the clerk isn't told. The alternative is to give each list of distances a starting date.
5. **Should the clerk assign each person's base school?** Travelers choose their own, and every claim shows the clerk which it was.
6. **Should the app record what payroll has been sent?** A month's spreadsheet has all of its accepted claims. If it's downloaded again for a late claim, only "Accepted at" tells payroll which rows it has already paid. The alternative is numbered batches, each with only the claims that no earlier one had.
7. **Should only an admin invite people?** A clerk can't accept their own claim, but can invite a second address of their own as a traveler, and accept that account's. It's listed under People and in the spreadsheet.
8. **May the clerk learn which schools someone has driven between, before it's sent?** The list of missing distances has no names or dates. But a clerk who blanks the chart sees every pair in an unsent month, and with one traveler knows whose they are. The alternative is for the traveler to ask for a distance.
9. **Should there be a deadline for old days?** There's none, so an account can save any number. With 150 schools, each unsent month adds about 2 ms to its traveler's month screen, so thousands would make that unusable.

## Rules that must always hold
Who may do what:
- A **traveler** keeps their own base school, distances from home and days, and sends their own months. They can read the list of schools and the distances between them.
- A **clerk** keeps the schools, the distances between them and the rate per mile, accepts or returns claims, and invites travelers. A clerk may travel too.
- An **admin** is a clerk who also gives out roles.
- Nobody else sees anything. People join only by invitation.

The money:
- A day pays the miles of its route, less one round trip from home to the base school.
- The commute comes off once a day, however often the route passes home.
- A day never pays less than zero, and a short day takes nothing from another.
- Nobody is paid twice for one day.
- A distance that's missing is never taken for zero. The month can't be sent until it's filled in.

Privacy:
- Only I can open or change my distances from home. A clerk or an admin can't.
- The clerk sees my stops, my notes, my base school and my payable miles, once I've sent them. They never see the miles that I drove, a leg to or from home, or my commute.
- Other travelers see nothing of mine.

Claims:
- Only I can change my days, or send or take back my claim.
- My days can't change while the clerk has their month, or after it's accepted.
- Only a clerk accepts or returns a claim, never their own, and they can't change its figures.
- What's sent is what the traveler saw, and what's accepted is what the clerk saw.
- A claim's history is never rewritten. Each change adds one step, which says what was done, by whom and when.
- An accepted month never changes, whatever happens later to a distance, a school or the rate.

## Other rules
- Distances are one way, from 0 to 999.9 miles, in tenths. One between schools is the same in both directions.
- A date has one route, of up to 40 stops. It needs a school and two places, and can't have the same stop twice in a row.
- A day can't be logged before it has come, in the district's time zone. There's no deadline for an old one.
- A day that's ticked but not saved stays on that device until it's saved or discarded, or its traveler signs out. Unsaved distances from home are never kept there, so the page asks before they're left.
- A day can be saved while a distance is missing. The clerk is then asked for any between schools, without being told whose day needs it. A sent or accepted month needs none.
- A month that hasn't been sent, or was returned or taken back, follows today's distances and rate. Sending it fixes its figures.
- A month can be sent and accepted before it's over, which is at the end of its last day. The traveler and the clerk are both warned.
- The clerk is warned if the rate, or a distance between its schools, has changed since a waiting claim was sent, and may still accept it. If that warning comes while they have the claim open, their next decision is stopped once.
- Returning a claim takes a reason. The clerk can read a returned claim as it was sent, but not one that has been taken back.
- Deleting a returned month's last day takes the claim back.
- A rate holds from its month until the next rate's. A month with no rate is claimed in miles alone.
- An amount is rounded once for the month, and half a cent goes to the traveler.
- Accepted claims are grouped for payroll by the month that was driven, and each shows when it was accepted.
- No two schools share a name, and none is called "Home". A name is saved without extra spaces or invisible characters. A school can be closed but not deleted, and a closed one can still be ticked.
- Nobody is mailed about a claim. Travelers see returned and unsent months when they open the app.
