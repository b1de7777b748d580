# Notes

## Open questions
1. **Is it acceptable that the clerk can infer something about home distances?** The brief has the clerk see stops and payable miles, and the clerk knows the distances between schools. From a day that goes from home to schools and back, arithmetic gives how much farther one school is from home than another, but not how far either is. A day that starts or ends at a school, or calls at home in between, can give away an actual distance. The app never shows one, and warns the traveler on such a day. Only showing the clerk less could close the gap.
2. **Does the whole commute come off a day that doesn't start or end at home?** The brief makes no exception, so it does. Days start and end at home unless the traveler says otherwise, and the app warns them if they do.
3. **What about a day that's remembered after its month was accepted?** Accepted months are final, so it has to be settled outside the app.
4. **What about moving house, or changing base, in the middle of a month?** A month is worked out from one set of distances: those in force when it's sent.

## Rules that must always hold
Who may do what:
- A **traveler** keeps their own base school, distances from home and days, and sends their own months. They can read the list of schools and the distances between them.
- A **clerk** keeps the schools, the distances between them and the rate per mile, accepts or returns claims, and invites travelers. A clerk may travel too.
- An **admin** is a clerk who also gives out roles.
- Nobody else sees anything. People join only by invitation.

The money:
- A day pays the miles of its route, less one round trip from home to the base school.
- The commute comes off once a day, however often the route passes home.
- A day never pays less than zero, and a short day takes nothing from another.
- Nobody is paid twice for one day.
- A distance that's missing is never taken for zero. The month can't be sent until it's filled in.

Privacy:
- Only I can open or change my distances from home. A clerk or an admin can't.
- The clerk sees my stops, my notes, my base school and my payable miles, once I've sent them. They never see the miles that I drove, a leg to or from home, or my commute.
- Other travelers see nothing of mine.

Claims:
- Only I can change my days, or send or take back my claim.
- My days can't change while the clerk has their month, or after it's accepted.
- Only a clerk accepts or returns a claim, never their own, and they can't change its figures.
- What's sent is what the traveler saw, and what's accepted is what the clerk saw.
- An accepted month never changes, whatever happens later to a distance, a school or the rate.
