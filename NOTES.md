# Notes

## Open questions
None.

## Rules that must always hold
Who may do what:
- A **traveler** keeps their own lists of distances from home, each with its base school, and their own days, and sends their own claims. They can read the list of schools and the distances between them.
- A **clerk** keeps the schools, the distances between them and the rate per mile, accepts or returns claims, makes pay runs, and invites travelers. A clerk may travel too.
- An **admin** is a clerk who also gives out roles.
- A clerk can correct their own name or a traveler's, and an admin anyone's. A traveler can't change a name.
- Nobody else sees anything. People join only by invitation.

The money:
- A day pays the miles of its route, less one round trip from home to the base school.
- A day is worked out wholly from the list in force on its date, commute included. A distance that's missing from that list is never borrowed from another.
- Adding, correcting or removing a list changes only days that it covers or covered, and never a sent or accepted claim.
- The commute comes off once a day, however often the route passes home.
- A day never pays less than zero, and a short day takes nothing from another.
- Nobody is paid twice for one day. No date of mine is ever in two claims, and no claim is ever in two pay runs, whoever acts at once.
- A distance that's missing is never taken for zero. The claim can't be sent until it's filled in.

Privacy:
- Only I can open or change any of my lists, or see their dates. A clerk or an admin can't, and is never told that I moved, or how many lists I have.
- The clerk sees my stops, my notes, each day's base school and my payable miles, once I've sent them. They never see the miles that I drove, a leg to or from home, or my commute.
- Other travelers see nothing of mine.
- I see whether each of my accepted claims has gone to payroll, and on what date, and nothing else of a pay run.

Claims:
- Only I can change my days, or send or take back my claim.
- My claims for a month are numbered from 1, and only the last can be unaccepted.
- No day of a month can be added or changed while the clerk has a claim for it. A date in an accepted claim stays locked, even if it paid nothing.
- Only a clerk accepts or returns a claim, never their own, and they can't change its figures.
- I never send a month without being told of its days that are unsaved on this device.
- What's sent is what the traveler saw, and what's accepted is what the clerk saw.
- A claim's history is never rewritten. Each change adds one step, which says what was done, by whom and when.
- An accepted claim never changes, whatever is claimed later for its month, and whatever happens to a distance, a school or the rate.

Repeating a day:
- Repeating changes only dates that I saw ticked, and never replaces a day that I wasn't shown.
- A repeated day pays just what it would if I had ticked its stops by hand.
- Nothing is saved if no date is ticked, or if the repeated day or a ticked date has changed since I saw it, even in its note.

Pay runs:
- A run has only accepted claims, is made only by a clerk or an admin, and is never changed or removed.
- A run has exactly the claims that the clerk saw ticked. If there are none, or one has meanwhile gone into another run, it's refused whole, and uses no number.
- Making or downloading a run changes no claim's figures or history.

Ticks:
- Nothing that's unticked ticks itself again, until its list starts afresh.

## Other rules
- Distances are one way, from 0 to 999.9 miles, in tenths. One between schools is the same in both directions.
- A traveler's first list has no date, and can't be removed. Each further list has a starting date, past or future, that no other of theirs has. A list is in force until the next one starts.
- Any list can be corrected, and a dated one can be redated or removed. The page says which dates each covers.
- Travelers choose their own base school. A list is only saved with a base, and the distance to it.
- A new list starts from the one in force on its date. After a move it keeps the base, and its distances are blank. For a new base it keeps the distances, and the base has to be chosen.
- Adding or redating a list so that another starts after it asks first, even if it was already ahead of that one. The question names each later list by its date, and says that it keeps its own base and distances. No later list is changed. Cancelling saves nothing, and keeps what was typed.
- A traveler who has several lists is told which one lacks a distance.
- A claim shows its base once if its days share one, and otherwise shows each day's.
- Days start and end at home unless the traveler says otherwise. The whole commute still comes off one that doesn't, and they're warned of that as they tick it, and again before sending, with the days named.
- A date has one route, of up to 40 stops. It needs a school and two places, and can't have the same stop twice in a row.
- A day can't be logged before it has come, in the district's time zone. There's no deadline for an old one.
- A day that's ticked but not saved stays on that device until it's saved or discarded, or its traveler signs out. Distances from home and their lists' dates are never kept there, so the page asks before they're left.
- A month and its preview name and link to each of its dates with unsaved changes on this device, from any tab, whether or not a day is saved for it. A locked date isn't named. Sending asks first, naming them, and asks again if another has been changed meanwhile. Only what's saved goes, and the changes stay on the device.
- A day can be saved while a distance is missing. The clerk is then asked for any between schools, without being told whose day needs it. A day in a sent or accepted claim needs none.
- A saved day can be repeated on every seventh date after it, up to and including a last date, across months. That starts as the end of the day's month, or today if that's earlier, and is refused if it's after today or over 13 weeks after the day.
- Each listed date starts ticked, unless it has a day or is locked. One that has a day shows its route and note, and ticking it replaces both. The locks win over a repeat: a locked date is listed with the reason and can't be ticked, and if a ticked one has become locked, nothing is saved.
- Each ticked date gets the saved stops, start and end, with no note, and is then an ordinary day. Afterward the page says which dates were saved, and which listed dates were left as they were.
- A ticked date that changes while the list is open is unticked, and the next save is stopped once, unless the traveler has since ticked a date and the repeated day hasn't changed. Once a date is unticked, by the traveler or by a change, only they can tick it, even if the change is undone or the repeated day is deleted and logged again. A change to an unticked date stops nothing. Leaving or reloading the list starts it afresh.
- "Repeat weekly" is offered on a day that can be changed. A list that's already open can still be saved once the repeated day is locked, since repeating doesn't change that day.
- Once a month's claims are all accepted, days on its other dates make a late claim, with the next number. It keeps that number if it's returned or taken back, and is marked as late wherever it's shown.
- A late claim is sent, taken back, returned and accepted like any other, with its own history. The clerk's screen for it lists the dates in that month's earlier claims.
- A claim that hasn't been sent, or was returned or taken back, follows the lists, the chart and the rates as they are today. Sending it fixes its figures.
- A month can be sent and accepted before it's over, which is at the end of its last day. The traveler and the clerk are both warned that any more days will need a late claim.
- The clerk is warned if the rate, or a distance between its schools, has changed since a waiting claim was sent, and may still accept it. If that warning comes while they have the claim open, their next decision is stopped once.
- Returning a claim takes a reason. The clerk can read a returned claim as it was sent, but not one that has been taken back.
- Deleting a returned claim's last day takes it back.
- A rate holds from its month until the next rate's. A month with no rate is claimed in miles alone.
- The clerk is warned of a waiting claim that was sent with no rate, on its screen and in the question before accepting, and may still accept it.
- An amount is rounded once for each claim, and half a cent goes to the traveler. A month's amount is the sum of its claims'.
- Every accepted claim that's in no pay run is ready for the next, including the clerk's own. Each starts ticked, even one that's accepted while the list is open, but a run has only those that were ticked when its question was asked.
- A claim that's unticked stays so in that tab, through other screens and reloads, until the clerk ticks it, makes a run in that tab or signs out. A run that's cancelled or refused changes no tick. Every other tab, and so every other clerk, has its own ticks.
- A claim that was accepted before there were pay runs is ready like any other, and can be marked as paid only by putting it in a run.
- Runs are numbered from 1, and record who made them and when. The date that a traveler sees is that day in the district's time zone.
- A claim with no amount can go into a run. Its amount stays blank, and totals say how many they leave out.
- A run's spreadsheet has a row for each claim, in the order of the traveler's name (ignoring case and accents), email, month and claim number.
- Accepted claims are also listed by the month that was driven, for reference, with each one's number, its run and when it was accepted.
- No two schools share a name, and none is called "Home". A name is saved without extra spaces or invisible characters. A school can be closed but not deleted, and a closed one can still be ticked.
- A person's name has up to 100 characters, and isn't blank. A corrected one shows everywhere, including old claims, histories, pay runs and spreadsheets.
- At every width from 390 px up, each list of claims or days shows its payable miles and any amount without scrolling sideways, and a name of up to 30 characters is whole in it. Rows become cards where a table wouldn't fit. "Sign out" stays in its place with any name, and the name beside it is cut short after two lines.
- Nobody is mailed about a claim. Travelers see earlier months' returned and unsent claims when they open the app.
