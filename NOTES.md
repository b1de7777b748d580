# Notes

## Rules that must always hold
Who may do what:
- People join only by invitation, and nobody else sees anything.
- A **traveler** keeps their own lists of distances from home, each with its base school, and their own days, and sends or takes back their own claims. Nobody else can change those. They can read the list of schools and the distances between them.
- A **clerk** keeps the schools, the distances between them and the rate per mile, accepts or returns claims, makes pay runs, and invites travelers. A clerk may travel too, but never decides on their own claim, and can't change any claim's figures.
- An **admin** is a clerk who also gives out roles.
- A clerk can correct their own name or a traveler's, and an admin anyone's. A traveler can't change a name.

The money:
- A day pays the miles of its route, less one round trip from home to the base school, however often the route passes home. It never pays less than zero, and a short day takes nothing from another.
- A day is worked out wholly from the list in force on its date, commute included. So adding, correcting, redating or removing a list changes only days that it covers or covered.
- A distance that's missing is never taken for zero, or borrowed from another list. The claim can't be sent until it's filled in.
- Nobody is paid twice for one day. No date of mine is ever in two claims, and no claim is ever in two pay runs, whoever acts at once.

Privacy:
- Only I can open any of my lists, or see their dates. A clerk or an admin is never told that I moved, or how many lists I have.
- The clerk sees my stops, my notes, each day's base school and my payable miles, once I've sent them. They never see the miles that I drove, a leg to or from home, or my commute.
- Other travelers see nothing of mine.
- I see whether each of my accepted claims has gone to payroll, and on what date, and nothing else of a pay run.

Claims:
- My claims for a month are numbered from 1, and only the last can be unaccepted.
- No day of a month can be added or changed while the clerk has a claim for it. A date in an accepted claim stays locked, even if it paid nothing.
- I never send a month without being told of its days that are unsaved on this device.
- What's sent is what the traveler saw, and what's accepted is what the clerk saw.
- Sending a claim fixes its figures, whatever then happens to a list, a distance, a school or the rate. Once it's accepted it never changes, whatever is claimed later for its month, and whether or not it goes into a run.
- A claim's history is never rewritten. Each change adds one step, which says what was done, by whom and when.

Repeating a day:
- Repeating changes only dates that I saw ticked, and never replaces a day that I wasn't shown.
- A repeated day is an ordinary day, and pays just what it would if I had ticked its stops by hand.
- Nothing is saved if no date is ticked, if a ticked date has become locked, or if the repeated day or a ticked date has changed since I saw it, even in its note.

Pay runs:
- A run has exactly the accepted claims that the clerk saw ticked when its question was asked, and is never changed or removed.
- If no claim is ticked, or one has meanwhile gone into another run, the run is refused whole, and uses no number.

Ticks:
- Nothing that's unticked ticks itself again, until its list starts afresh.

## Other rules
Schools, distances and names:
- Distances are one way, from 0 to 999.9 miles, in tenths. One between schools is the same in both directions.
- No school is called "Home". Its name is saved and compared without extra spaces or invisible characters. A school can be closed but not deleted, and a closed one can still be ticked.
- A person's name has up to 100 characters, and isn't blank. A corrected one shows even in old claims, histories, pay runs and spreadsheets.

Lists of distances from home:
- A traveler's first list has no date, and can't be removed. Each further list has a starting date, past or future, and can be redated or removed. Any list can be corrected.
- Travelers choose their own base school. A list is only saved with a base, and the distance to it.
- A new list starts from the one in force on its date. After a move it keeps the base, and its distances are blank. For a new base it keeps the distances, and the base has to be chosen.
- Adding or redating a list so that another starts after it asks first, even if it was already ahead of that one. The question names each later list by its date, and says that it keeps its own base and distances. Cancelling saves nothing, and keeps what was typed.
- Distances from home and their lists' dates are never kept on the device, so the page asks before they're left unsaved.

Days:
- A date has one route, of up to 40 stops.
- Days start and end at home unless the traveler says otherwise. The whole commute still comes off one that doesn't, and they're warned of that as they tick it, and again before sending, with the days named.
- A day can be saved while a distance is missing. A traveler who has several lists is told which one lacks it. The clerk is asked for any between schools, unless only sent or accepted claims need it.
- A day that's ticked but not saved stays on that device until it's saved or discarded, or its traveler signs out.
- A month and its preview name and link to each of its dates with unsaved changes on this device, from any tab, whether or not a day is saved for it. A locked date isn't named. Sending asks first, naming them, and asks again if another has been changed meanwhile. Only what's saved goes, and the changes stay on the device.

Repeating a day:
- "Repeat weekly" is offered on a day that can be changed. A list that's already open can still be saved once that day is locked.
- The list has every seventh date up to and including a last date, across months. That starts as the end of the day's month, or today if that's earlier.
- Each listed date starts ticked, unless it has a day or is locked. One that has a day shows its route and note, and ticking it replaces both. A locked one shows the reason, and can't be ticked. Afterward the page says which dates were saved, and which were left as they were.
- A ticked date that changes while the list is open is unticked, and the next save is stopped once, unless the traveler has since ticked a date and the repeated day hasn't changed. A change to an unticked date stops nothing.
- Leaving or reloading the list starts it afresh. Undoing a change doesn't, and nor does deleting the repeated day and logging it again.

Claims:
- Once a month's claims are all accepted, days on its other dates make a late claim, with the next number and its own history. It keeps that number if it's returned or taken back, and is marked as late wherever it's shown.
- A claim that hasn't been sent, or was returned or taken back, follows the lists, the chart and the rates as they are today.
- A claim shows its base once if its days share one, and otherwise shows each day's.
- A month can be sent and accepted before it's over. The traveler and the clerk are both warned that any more days will need a late claim.
- The clerk is warned if the rate, or a distance between its schools, has changed since a waiting claim was sent, and may still accept it. If that warning comes while they have the claim open, their next decision is stopped once.
- Deleting a returned claim's last day takes it back.
- A rate holds from its month until the next rate's. A month with no rate is claimed in miles alone. The clerk is warned of such a claim, on its screen and in the question before accepting, and may still accept it and put it in a run. Its amount stays blank, and totals say how many they leave out.
- An amount is rounded once for each claim, and half a cent goes to the traveler.

Pay runs:
- Each claim that's ready for payroll starts ticked, including the clerk's own and one that's accepted while the list is open.
- That list starts afresh only when the clerk makes a run in that tab or signs out, and not on other screens, reloads, or a run that's cancelled or refused. Every other tab, and so every other clerk, has its own ticks.
- Runs are numbered from 1. The date that a traveler sees is the day that the run was made, in the district's time zone.
- A run's spreadsheet has a row for each claim, in the order of the traveler's name (ignoring case and accents), email, month and claim number.
- Accepted claims are also listed by the month that was driven, for reference, with each one's number, its run and when it was accepted. That month's spreadsheet goes by the name exactly as it's spelled, so Zoe comes before de Vries and Émile.

Every screen:
- At every width from 390 px up, each list of claims or days shows its payable miles and any amount without scrolling sideways, and a name of up to 30 characters is whole in it. Rows become cards where a table wouldn't fit. "Sign out" stays in its place with any name, and the name beside it is cut short after two lines.
- Nobody is mailed about a claim. Reminders of earlier months' returned and unsent claims are on the current month's screen. A traveler starts there on opening the app. A clerk who travels starts on "Review", and sees theirs under "My miles".
