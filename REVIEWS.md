# Reviews

## 2027-01-08, of commit 5570873
**No bug was found.**

### What was tried
- **On the built server:** 21 queries as a visitor, a supporter, a stylist and the owner. A repeated call, 20 callers racing for one day's 480 minutes, a kill and a restart, and a data file cut short, which it refuses to open. Dates in the years 0 and 9999, 3,800 entries in a month, and 3,000 of the largest gift. A supporter's open page was sent nothing when a stylist logged minutes.
- **In scenes:** the "Next payout" card across strikes and payday, and an owner's card with carried, late and struck minutes in a short fund. Confirming a payout or a strike after its figures had changed. A form left open overnight, and a second stylist signing in on a tablet whose session had ended. A change of time zone around an early payout, and an outage of three months. Odd amounts in the gift form, and formulas and line breaks in the payroll file's names. Three years of a short fund with 20 stylists.

### For the owner to decide
Each of these was seen and looks deliberate, but could hurt someone. The worst is first.

1. **A stylist's card can show pay that isn't coming.** The ticket asks for their pay "as my overview forecasts them". Say that March left Ann carrying 120 minutes at $1.00, the fund is empty, and she logs 20 in April. The overview gives her $0.00. Her card says "About $140.00", and under that "for 140 minutes, if the fund has enough". It reads the same when the fund is full, so she can't tell. The gap grows with the backlog: after three short years, a card said $3,566.00 where the overview paid nothing. This is the open question in NOTES.md.
2. **A first rate that's mistyped can be final within minutes.** Ann logs 60 minutes in March, with no rate set and an empty fund. At 12:58 on April 10 the owner sets $10.00, meaning $1.00, and corrects it at 13:01. March was paid out by itself at 13:00, so Ann is owed $600.00 and not $60.00. The form doesn't say that an overdue month will be paid out within the hour.
3. **The monthly totals can give away an appointment, or a colleague's pay.** With one entry of 37 minutes in March, a supporter sees 37 minutes and $37.00. With two stylists, Ann is paid $48.00 and is then made a supporter. She sees that $60.00 was paid, so Bo got $12.00. She's also refused her own payslips from then on.
4. **Setting an entry aside can be undone by its stylist until the 3rd.** On April 2 the owner sets aside Ann's 240 minutes, and she deletes them and logs them again. Nothing is marked as waiting. Unless the owner looks again, a $60.00 fund pays her $48.00 and Bo $12.00, where his 60 minutes would have had it all.
5. **Correcting a giver's name takes the gift off their account.** The owner opens Sam's $100.00 gift, changes the name to "Sam Smith" and saves. Sam's "My gifts" is then empty. The only sign before saving is a change in the small hint under the field. Neither README.md nor NOTES.md mentions this.
6. **Minutes that were never paid can block a true request.** Ann's entries of 240 and 239 minutes on March 1 are both set aside, and March is paid out. Her request for 24 late minutes on that day is refused, since it "has 1 left", and nobody can give the day its room back.
7. **Until the first payout, a card can name a later payout than the next.** Ann logs in March, and Bo's first entry is on April 2. That day his card is for April's payout, with $20.00 on May 5. The ticket would have March's, with nothing so far. This is part of the open question too.

### What the proofs let through
Three slips were planted together in a scratch copy, and `stet prove` still passed. The committed code has none of them.
- Sending the monthly totals to a stylist. README.md called that refusal proved. A test catches it.
- Saving every new entry as 1 minute. A test catches it.
- Leaving earlier months off an owner's card. No test of the card catches it, since none gives an owner carried, late or struck minutes.

## 2027-01-08, of commit 2479a41
**One small bug was found, in a search box.** No payout was wrong while the server's clock was right. This review looked where the one above didn't, so its seven cases weren't tried again.

### The bug
**Searching Entries for "Long breaks" or "Something else" finds nothing, and the totals drop to 0.**
- **Input:** Ann logs 137 minutes for "Long breaks", 20 for "Something else" and 15 for "A second try". The owner opens Entries, and types `Long breaks` in Search.
- **Right answer:** her entry of 137, with 137 extra minutes and 1 haircut. Those are the very words in its "For" column, and the other three reasons are found by theirs.
- **What it did:** it said "No results", with "Extra minutes 0" and "Haircuts 0". So did `Something else`, `long` and `something`, while `breaks` and `other` found those rows. "Long breaks" is the form's default, so an owner who checks a month by reason can be told that its commonest kind of entry isn't there. This was seen in Chromium on the built server, and in a scene.
- On Gifts, Search likewise misses `No account` and `$1,200.00`, though both are on the screen.

### What was tried
- **On the built server, partly in Chromium:** signing out of a shared tablet with a second tab open, and then Back, before and after a colleague signs in. A call from another site. Two owners demoting each other at once, 30 times. Markup, control characters and 100 accents in a name. Restarts with OWNER_EMAIL set to a disabled owner, a stylist and a new address. A second server on the same data, and data reached through a link. The first rate, set from a browser in Los Angeles.
- **In scenes:** a full disk on payday and a power cut after it, a mail outage with a restart, and a clock that's wrong. Invitations that were repeated or withdrawn, a disabled account's reset link, and a demotion under an open screen. Logging while offline, during a slow save, and with replies lost across a restart. Double clicks on Set aside, Approve, Strike and a handover, and odd numbers in a strike. A year's end and a leap day in Kathmandu, a bounced gift, and 36 early payouts of a growing backlog for 20 stylists. Browsers in five other languages, sorting and paging, odd addresses, and long email addresses on a phone and a tablet.
- **Not tried:** README.md's Dockerfile and backup. `stet release` passed, but this toolchain lacks the tools for `--verify` and `stet deploy docker`.

### For the owner to decide
Each of these was seen, and could hurt someone. The worst is first.

1. **A server clock that's wrong for a few hours does lasting harm.** README.md says that the proofs take the date as it's given. On March 10, 2027, the clock ran a year ahead for three hours, and was then put right. March, April and May had been paid out for good, and Ann's entry for that day was refused, since March "is closed". If the owner also saves Settings in those hours, later months close too. On July 10 she still couldn't log that day's haircut, and saving Settings again didn't help.
2. **An owner who's disabled can come back by an invitation that they sent.** Kim invites a second address of hers as an owner, and is then disabled. That link still works, and the new account is an owner. The invitation is listed in People, but nothing says who sent it, or warns of it when she's disabled.
3. **"Keep mine" can show one giver's gift to another.** Two owners open the same $100.00 gift. One credits it to Sam's account and saves. The other types "Acme Ltd", is told that the name has changed, and chooses "Keep mine". The gift is then Acme's by name, and is in Sam's "My gifts". The only sign is the small hint under the field.
4. **A form that was touched yesterday keeps yesterday's date.** Ann taps a reason on March 31, and puts the tablet away. On April 1 she taps 30 minutes and logs them. They're saved for March 31, so they join March's payout. The date is on the form, but one that's untouched moves on by itself, so she has little cause to look.
5. **Inviting a supporter again makes them a stylist, unless the owner changes the role.** Sam's invitation expires, and People has no way to resend it. The owner invites the same address, with the form's role left at "stylist". That replaces Sam's role with no warning.
