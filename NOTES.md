# Notes

## Rules that always hold
What's in bold must always hold. The rest of each rule says how it works today.

### The money
1. **Payouts never exceed the fund, which is every gift less every payout and is never below zero.** A gift can be corrected or deleted, unless that would take back money that has been paid out.
2. **Unpaid minutes from earlier months are covered before newer ones. If money is short, everyone with minutes in that month is scaled down equally.** Late and struck minutes belong to the month that was worked. Each share is rounded down to whole minutes, and what that leaves stays in the fund.
3. **A minute that isn't paid is carried forward, unless an owner strikes it. For each stylist and paid-out month, the minutes counted, plus those approved, less those struck, equal those paid plus those still owed, which are never below zero.** Someone who stops being a stylist is still paid, and stays on the pay sheet.
4. **Months are paid out once each, in order, and only after they've ended. A payout never changes, and nor do its payslips, the entries that it counted, or the approvals and strikes that it took in.** The first is for the month of the earliest entry, even if that's set aside. After that every month has one, even with nothing to pay. Each is paid from all the gifts recorded by then.
5. **A month's minutes all have one rate.** It's the one that's set when a payout first takes in any of them, so carried and late minutes keep it.

### The minutes
6. **An entry, a request or a strike can't name a child, since none has free text.** An entry or a request is a day, from 1 to 240 minutes, and a reason from a list. A strike is for a "Typing mistake", "Logged twice" or "Something else".
7. **Nobody logs, asks for or rewrites minutes in someone else's name.** An owner who cuts hair does those as any stylist does, and may approve their own requests.
8. **No change raises a stylist's day above 480 minutes, counting requests that are waiting or approved.** Entries count even if they're set aside, and a strike gives no room back. A refusal says how many minutes the day has left as it's saved. A day that an earlier version saved with more is paid, and its entries can be lowered, moved or deleted while the month is open.
9. **Only an owner makes a set-aside entry count again.** They can set one aside or count it again until its month is paid out, and what's still set aside then isn't paid. A correction leaves it set aside, even an owner's of their own. Both then see it marked as corrected and waiting, until it's counted again or its month is paid out. Saving it unchanged isn't a correction.
10. **Once a month has closed, nothing that a stylist does changes which minutes its payout counts.** It closes as the 3rd of the next begins, or when it's paid out if that's sooner, and a change of time zone doesn't reopen it. Nobody can then log, correct, delete or move its entries, not even an owner with their own. The exception is one that's set aside, which its stylist can correct, within its month, until payday begins or the month is paid out.
11. **Only an owner adds to or strikes from what's owed for a paid-out month.** The forecast shows each approval and strike at once. An approval that's undone goes back to waiting, and a strike that's undone is no longer listed. Those that a payout has taken in stay listed.

### Who sees and does what
12. **Only an owner records gifts, sets the rate, or marks pay as handed over.** Owners also see every entry and payslip, and only they invite people or give roles.
13. **Stylists see only their own entries, requests, strikes and pay.** They see any gifts of their own too, and not the fund or its totals.
14. **Supporters see only monthly totals and their own gifts, and nothing about any appointment.** A month has no totals until it's paid out, since each rise in a running total would be one appointment.
15. **The lines of a "Next payout" card add up to its minutes and its pay, and count no minute that's been paid, set aside or struck, or that's waiting for approval.** The card is worded as an estimate. It names the month after the last one paid out, and its payday, and leaves out later months' entries. Until the first payout, a stylist's is for the month of their own earliest entry, even if that's set aside, or else for this month. A line has its month's rate and any late or struck minutes, even if nothing is left to pay. With no lines or no rate, the card says so and gives no figures. An owner's also says what would be carried forward.
16. **A gift's name and account are saved together, as one owner entered them.** A giver needs no account, and the gift can be credited to one later. Picking an account fills in its name, and typing in the name takes the gift off the account. If two owners both change either, the second is shown what the first saved. "Keep mine" then keeps both of their own, and "Use theirs" takes both of the other's.
17. **Nobody gets in by an invitation whose sender has since been disabled or stopped being an owner, and inviting someone again never changes their role.**
    - **The one gap** is an invitation from an earlier version, which didn't save who sent it. All of those end when any owner is next disabled or given another role, or at the upgrade if an owner is disabled already. The upgrade doesn't end them otherwise. So if their sender was demoted, or disabled and enabled again, before it, they work until they expire, a week after they were sent. **Check People after upgrading.**
    - The sender is whoever sent it last, and restoring them revives none. An owner who hasn't accepted their own invitation has sent none, so a change to them ends nothing.
    - Someone whose invitation has ended keeps their role and gifts. Their link is refused, and asking to reset their password sends nothing, until an owner invites them again.
    - Inviting them again with the same role sends a new link and ends the old one. With another role it's refused, saying which they have, even if their invitation has expired or ended. Their menu in People changes the role.

## Other rules

### Dates
- Days go by the salon's time zone, which is UTC until the rate is set. Nothing is paid until then. After that the app pays in the first hour of payday, and the owner can pay sooner, from the 1st.
- From the 3rd until the payout, the overview asks the owner to check that month, even if no rate is set. A stylist's screen gives the last day to log this month, and last month too while that's open.
- A gift can't be dated in the future.
- In the form for a new entry or gift, the day follows the salon's date until that field is changed. A chosen day stays until the form is saved, though a reload may drop it.

### Late and struck minutes
- A stylist who asks for a month that has closed but isn't paid out is told to ask after the payout. A month from before the first payout never takes late minutes. Until that payout it gets the same answer, since a more exact one would tell whether a colleague had logged anything.
- A request waits through any number of payouts, even once its month is too old to ask for. Its stylist can withdraw it while it waits, and can ask again after one is withdrawn or declined.
- The owner sees each request beside that stylist's entries and other requests for the day. The overview says how many requests are waiting, and how many corrected entries, with a link for each of their months.
- Minutes can be struck from any paid-out month, up to what the last payout carried, less what's been struck since. A refusal says how many that is. So late minutes can't be struck until a payout has carried them.
- Approving, declining, withdrawing, striking and undoing are refused if what the screen showed has changed since.

### Payslips and totals
- A payslip and the pay sheet show the late and struck minutes that the payout took in, by month worked, even if that leaves nothing to pay. "Minutes owed" is after these changes, in the payroll file too.
- The payroll file lists everyone in the payout, and ends with two columns. "Handed over" has the day, as 2027-04-06, or is empty. "Still to pay" is 0.00 once it's handed over, and otherwise the pay. The file has the server's figures at the moment of the download, so it can't be made offline.
- A handover's Undo is refused unless its screen showed the very handover that stands now, even if both ticks were made on the same day.
- In the monthly totals, "Minutes logged" includes the late minutes that the payout took in, less those struck. "New gifts" has each gift or correction since the payout before, whatever day it's dated. So either can be below zero.

### People and Search
- A visitor can only sign in, or choose a password from a link that was mailed to them. Accounts that people made for themselves in an earlier version work until the owner disables them.
- Anyone can change their own name, even to someone else's. So wherever the owner sees a stylist's entries or pay, they also see the address that the stylist signs in with.
- On Entries, Gifts and People, Search finds a row by the words and figures that it shows, badges included, but not by its buttons. An amount is also found as 1200. The totals on Entries follow the search, and leave out what's set aside.
