# Notes

## Open questions
- **Is a limit the last use that's allowed, or the first that isn't?** The program takes it as an
  allowance. A part is due once it has used all of it, and a rental may use it up exactly. So a
  tenth assembly of ten passes the kit check, and the part is listed as due once it's fitted.
- **Can a part that's still on a crane be promised to the next rental?** Nobody knows how many more
  hours it will work, so the kit check doesn't pass it. It still shows what the part has left.
- **Would the yard rather give dates without times?** Every record needs a time of day, since the
  order of a swap and a reading within one day decides which part is charged.

## Rules that must always hold
1. A part is never on two cranes at once.
2. Moving a part never resets its clocks. Only a service does, and only its own clock and those of
   the smaller services that it includes.
3. A part is never charged fewer hours than it worked. When a swap falls between two readings, both
   parts are charged the whole interval.
4. Whichever limit comes first makes a part due.
5. A kit never passes if one of its parts would run out during the rental.
6. A batch of records is kept whole or not at all, and sending a record twice or late changes
   nothing about what a part is charged.
