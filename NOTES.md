# Notes

## Open questions
The brief is silent on these, so each has been decided for now.
- **May an editor publish an exercise that they wrote?** No. The app can't tell whether a formula answers the wording, so a second person reads it. A site needs two accounts to publish anything.
- **Does a student belong to a tutor?** No. Everyone who has an account can practice every published exercise. A tutor sees how often each mistake is made, but not who made it.
- **What happens to a round that's under way when its exercise is withdrawn or replaced?** The student can finish it, and it's marked as it was dealt, even if the exercise was withdrawn for having a wrong answer.
- **How small is "a small range"?** An exercise has up to 6 blanks and 10,000 combinations.

## Rules that must always hold
**Questions**
1. No published question divides by zero, in its wording, its choices or its explanations.
2. No published question has two choices of equal value. 2/4 and 1/2 are equal.
3. What's published is every usable question of the very revision that the editor read, and nothing else.

**Marking**

4. An answer is marked against the very question that the student was shown, whatever has happened to the exercise since.
5. A question is answered once, and neither it nor the answer ever changes.
6. A student can't find out which choice is right until they've answered.

**People**

7. Anyone can join, as a *student*. A student practices published exercises, and never sees a formula.
8. Nobody sees or answers another person's rounds, not even an admin.
9. A *tutor* can also write exercises, and sees only their own. Only its author changes or deletes an exercise.
10. An *editor* can also read every exercise, and publish, send back or withdraw one. Nobody publishes their own.
11. An *admin* can also invite people, give roles and disable accounts.
