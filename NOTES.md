# Notes

## Open questions
- **Should an upgrade end every invitation that an earlier version sent?** Today they end when any owner is next disabled or given another role, or at once if an owner is disabled already. Nothing saved shows that an owner was demoted, or disabled and enabled again, before the upgrade. So their links work until they expire, a week after they were sent, which is the one gap in rule 18. Ending them all would close it, but everyone who is invited would need a new link. README.md asks the owner to check People.

## Who may see and do what
- **The owner** sets the rate, records gifts, sees every entry and payslip, approves or declines late minutes, strikes unpaid ones, and invites people. An owner who also cuts hair logs minutes and asks for late ones like any stylist, and may approve their own.
- **A stylist** logs, corrects and deletes their own entries, and asks for late minutes. They see their own entries, requests, strikes and pay, and any gifts of their own, and not the fund or its totals.
- **A supporter** sees the exact totals of every month that has been paid out, however quiet it was, and their own gifts.
- **A visitor** can only sign in, or choose a password from a link that was mailed to them. Everyone needs the owner's invitation, supporters too. Accounts that people made for themselves in an earlier version work until the owner disables them.

## Rules that always hold
1. Payouts never exceed the fund. The fund is every gift less every payout, and is never below zero.
2. Unpaid minutes from earlier months are covered before newer ones.
3. If money is short, everyone with minutes in that month is scaled down equally.
4. A minute that isn't paid is carried forward, unless an owner strikes it. For each stylist and paid-out month, the minutes counted, plus those approved, less those struck, equal those paid plus those still owed, which are never below zero.
5. Months are paid out once each, in order, and only after they've ended. A payout never changes, and nor do its payslips, the entries that it counted, or the approvals and strikes that it took in.
6. An entry or a request can't name a child: it's a day, a number of minutes and a reason from a fixed list. A strike has no free text either.
7. Nobody logs, asks for or rewrites minutes in someone else's name.
8. Only the owner records gifts, sets the rate, or marks pay as handed over.
9. Stylists see only their own entries, requests, strikes and pay.
10. Supporters see only monthly totals and their own gifts, and nothing about any appointment.
11. Only an owner makes a set-aside entry count again.
12. Once a month has closed, nothing that a stylist does changes which minutes its payout counts.
13. No change raises a stylist's day above 480 minutes, counting requests that are waiting or approved.
14. Only an owner adds to or strikes from what's owed for a paid-out month.
15. A month's minutes all have one rate.
16. The lines of a "Next payout" card add up to its minutes and its pay.
17. That card counts no minute that's been paid, set aside or struck, or that's still waiting for approval.
18. Nobody gets in by an invitation whose sender has since been disabled or stopped being an owner.
19. A gift's name and account are saved together, as one owner entered them.
20. Inviting someone again never changes their role.

## Other rules
- Payday is the 5th of the next month, by the salon's time zone. The app pays by itself, in the first hour of that day. The owner can pay sooner, from the 1st.
- The app moves no real money. It works out each stylist's pay and takes that out of the fund, and the owner hands it over and ticks it off.
- Payouts begin with the month of the earliest entry, even if that's set aside. After that every month has one, even with nothing to pay.
- Nothing is paid until the owner has set a rate. Until then, the time zone is UTC.
- A month is paid at the rate that's set when it's paid out, from all the gifts recorded by then. Minutes that are carried forward keep that rate, and late ones get it too. If a month had no minutes that counted, the first payout that takes some in fixes its rate, at the one that's set then.
- Only whole minutes are paid. A share is rounded down, so equal minutes always get equal pay, and the few cents or dollars that this leaves stay in the fund.
- A month closes to stylists when the 3rd of the next begins, by the salon's time zone, or when it's paid out if that's sooner. From then on they can't log, correct or delete its entries, or move one into it or out of it. That goes for an owner's own minutes too. A change of time zone doesn't reopen it.
- The exception is an entry that's set aside. Its stylist can still correct that, within its month, until payday begins or the month is paid out.
- From the 3rd until the payout, the overview asks the owner to check that month, even if no rate is set. A stylist's screen gives the last day to log this month, and last month too while that's open.
- An entry is for 1 to 240 minutes. Neither an entry nor a gift can be dated in the future.
- In the form for a new entry or gift, the day follows the salon's date until that field is changed, whatever else has been filled in. A chosen day stays until the form is saved, though a reload may drop it. A correction keeps its saved day.
- A stylist's entries for one day total 480 minutes at most, set aside or not. A new entry or a correction that would raise a day above that is refused, with how many minutes the day has left as it's saved.
- A day that an earlier version saved with more stays as it is, and is paid. Its entries can be lowered, moved or deleted while the month is open.
- The owner can set an entry aside, or count it again, until its month is paid out. Whatever is still set aside then isn't paid.
- A stylist's correction leaves an entry set aside, and so does an owner's correction of their own. Both see it marked as corrected and waiting, until the owner counts it again or its month is paid out. Saving it unchanged isn't a correction. The overview says how many are waiting, with a link for each month.
- A stylist can ask for late minutes, with an entry's day, minutes and reason, in the three latest months that have been paid out. If the month has closed but isn't paid out, they're told to ask after the payout. A month from before the first payout never takes any. Until the first payout, every closed month gets "ask after the payout", since a more exact answer would tell whether a colleague had logged anything. Waiting and approved requests count with that day's entries toward the 480 minutes, and a strike gives no day its room back.
- A request counts for nothing until an owner approves it. It waits through any number of payouts, even once its month is too old to ask for, and its stylist can withdraw it while it waits. Declining and withdrawing are final, though the stylist can ask again. Every request stays listed.
- The overview says how many requests are waiting. The owner sees each beside that stylist's entries and other requests for that day.
- An owner can strike a stylist's minutes from any paid-out month, as a "Typing mistake", "Logged twice" or "Something else". The limit is what the last payout carried for that stylist and month, less what's been struck since, and a refusal says how many that is. So late minutes can't be struck until a payout has carried them, and pay is never taken back.
- The next payout takes in every approval and strike, and its forecast shows them at once. Until then an owner can undo either: an approval goes back to waiting, and a strike is no longer listed. After that they're final, and stay listed.
- Approving, declining, withdrawing, striking and undoing are refused if what the screen showed has changed since.
- Late and struck minutes change what's owed for the month that was worked. So late ones come before newer months' minutes, and are scaled and carried with the rest of their month.
- A payslip and the pay sheet show the late and struck minutes that the payout took in, by month worked, even if that leaves nothing to pay. "Minutes owed" is after these changes, in the payroll file too.
- "My pay" has a "Next payout" card, worded as an estimate. It names the month after the last one paid out, and its payday, and leaves out any later month's entries. It has the minutes and the pay, and a line for each month worked, oldest first, with its rate and any late or struck minutes, even if that leaves nothing to pay. With no lines, it says that there's nothing so far. With no rate, it says that, and gives no figures. Supporters are refused it.
- A stylist's card counts all that the payout owes them, as if the fund covered it, and says so whether or not it does. A scaled figure would break rule 9. Until the first payout, it's for the month of their own earliest entry, even if that's set aside, or else for this month.
- An owner may see the fund, so their card is their own part of the overview's forecast. It's scaled if the fund is short, and says what would be carried forward.
- A payout's "Minutes logged" includes the late minutes that it took in, less those struck, so it can be below zero. Supporters get no other figure for them.
- A gift can be corrected or deleted, unless that would take back money that has been paid out.
- Supporters see a gift, or a correction to one, in the totals of the next payout, whatever day it's dated. So a month's new gifts can be below zero.
- A gift can be from someone who has no account. The owner can credit it to their account later. Picking an account fills in its name, and typing in the name takes the gift off the account.
- If two owners both change a gift's name or account, the second is shown what the first saved, and is asked. "Keep mine" keeps their own name with their own account, or with none, and "Use theirs" takes both of the other's.
- Supporters get no running total for the current month, since each rise in it would be one appointment.
- Anyone can change their own name, even to someone else's. So wherever the owner sees a stylist's entries or pay, they also see the address that the stylist signs in with.
- An Undo is refused unless its screen showed the very handover that stands now, even if both ticks were made on the same day.
- The payroll file lists everyone in the payout, and ends with two columns. "Handed over" has the day, as 2027-04-06, or is empty. "Still to pay" is 0.00 once it's handed over, and otherwise the pay. The file has the server's figures at the moment of the download, so it can't be made offline.
- Someone who stops being a stylist is still paid what they're owed, and the owner sees it on the pay sheet.
- An owner can make another owner, who can then demote or disable them.
- When an owner is disabled or given another role, every unused invitation that they sent ends, whatever its role, and so does every one from an earlier version. Restoring that owner revives none. An invitation's sender is whoever sent it last. An owner who hasn't accepted their own invitation has sent none, so a change to them ends nothing.
- Someone whose invitation has ended is marked "Invitation ended" in People, and keeps their role and gifts. Their link is refused, and asking to reset their password sends nothing, until an owner invites them again.
- Inviting an address that's already invited sends a new link and ends the old one, if the role is the same. With another role it's refused, saying which they have, even if their invitation has expired or ended. Their menu in People changes the role.
- On Entries, Gifts and People, Search finds a row by the words and figures that it shows, badges included, but not by its buttons. An amount is also found as 1200. The totals on Entries follow the search, and leave out what's set aside.
