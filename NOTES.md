# Notes

## Open questions about the spec
- **What is a braking limit?** Taken as each wheel's own limit on how fast it loses speed, in rpm
  per second, measured against the arm that carries it. It doesn't limit the force on a rider.
- **Must a car return to its own platform?** By default, yes. A wheel whose arms repeat may be given
  several loading positions, and then a car may stop at the platform of an identical car.
- **What can clash?** Only cars, each taken as a circle seen from above. Arms pass below the cars.
- **How large may a number be?** The spec gives no limits, but the exact arithmetic needs some.
  README.md lists them. The number of wheels, cars and seats has no limit.

## Rules that must always hold
1. Every wheel finishes exactly on a loading position, so every car ends at a platform.
2. No wheel ever slows down faster than its braking limit.
3. The repeat time is exact: every wheel has then made a whole number of turns, and at no earlier
   time have they all.
4. If two cars touch at any sample, the report says so and names both.
5. The forces that are shown are those of the motion that is shown.
6. A ride file with a mistake in it is refused with a reason, and is never overwritten.
