# The Extra Time Fund

Some children need long breaks or a second try to get through a haircut. This web app lets a sensory-friendly salon pay its stylists for that time from donations, so that every family pays the same price.

Stylists log the minutes that a haircut took beyond a normal appointment, and the owner records gifts. A month closes on the 3rd of the next, so that the owner can check it. On the 5th the app shares the fund among the unpaid minutes, oldest first, and gives the owner a pay sheet. It moves no real money, so the owner hands over the pay and ticks it off. After that, a stylist can ask for minutes that they missed and the owner can strike unpaid ones, and the next payout takes in both. Each stylist sees an estimate of what that payout will bring, and supporters see how many minutes the fund has covered.

## Try it
You need Stet, and Node 22.15 or later. This command starts the app on your own machine, and saves its data in the folder data/.

    OWNER_EMAIL=you@example.com OWNER_PASSWORD=try-the-fund stet run

1. **Sign in.** Once it prints `ready 8080`, open http://127.0.0.1:8080, and sign in with that address and password.
2. **Set a rate.** Type 1 under "Dollars per extra minute", and press "Start the fund".
3. **Invite a stylist.** Open People, and press "Invite someone". Enter Ann and ann@example.com, leave her role as stylist, and press "Invite". No mail is sent, so her link is printed in the terminal.
4. **Log minutes.** Open that link in a private window, so that you stay signed in as the owner. Choose a password such as `long-breaks-welcome`, and sign in with it as ann@example.com. Press 60, and then "Log these minutes".
5. **Record a gift.** Back in the owner's window, open Overview, and press "Record a gift". Enter Tip jar and 45, and press "Add to the fund".

The overview now forecasts this month's payout. The fund is short, so it covers 45 of Ann's 60 minutes and carries 15 forward.

| In the fund | Owed to stylists | To be paid | Left afterward |
|-|-|-|-|
| $45.00 | $60.00 | $45.00 | $0.00 |

Ann's "My pay" says "About $60.00", since a stylist isn't shown the fund. To start over, stop the app and delete data/.

## What the owner should know
**Check each month after it closes.** Until then, a stylist can delete an entry that you've set aside and log it anew, and the new one counts. From the 3rd they can't, so you have the last word. If you pay on the 1st or the 2nd, check just before you do.

**Check your first rate before you save it.** If it's set after a payday has passed, the app pays out that month within the hour, and the form doesn't warn you. The rate then stands for that month, even if it was mistyped.

**Keep the server's clock right.** If it runs ahead, the app pays out each month that seems due, one an hour, and those months are closed for good. If you save Settings in that time, every month that seems to have closed stays closed too. Putting the clock right undoes neither, so stylists can't log their minutes in those months.

**Wrong minutes can be put right after payday,** under Adjustments. Approve or decline the late minutes that stylists ask for, and strike minutes that are still unpaid. You can undo an approval or a strike until the next payout, which comes by itself on the 5th. Pay is never taken back.

**When the fund is short, a stylist's "Next payout" card shows more than your overview does.** It counts all that they're owed, and always says that a short fund pays less. A scaled figure would show them each colleague's entry and each gift as it came. So tell them yourself if a month looks short. Your own card is scaled, as the overview is.

**When you disable an owner or give them another role, check People.** Their unused invitations end, as do any from an earlier version, and are marked "Invitation ended". Invite again anyone who should still join. Other owners' invitations and accounts that are already in use stay as they are, even an account that the same owner invited. So look through those too, above all the owners, and disable or withdraw any that you don't know. Check after upgrading as well, since an owner whom you demoted or briefly disabled under an earlier version may have a link that's good for up to a week.

**Other mistakes that a payout has used:**
- A mistyped rate stands once a payout has used it. That month's carried and late minutes get it too.
- If a gift bounces after it's been spent, record a gift from the salon for the gap, and then remove the one that bounced.
- If a stylist returns an overpayment, record it as a gift.

**In a very small salon, the monthly totals can give something away.** Supporters see them exactly, however quiet the month. With one entry or one late request, the minutes are that appointment's. With one stylist, the amount is their pay, and with one gift, it's that gift. A stylist who is made a supporter sees past months too, so if there were two stylists, they can work out the other's pay. And once you approve late minutes, their rate on the card, as on the payslip, can show whether anyone had minutes in that month.

## What's proved, and what's only tested
A proof covers every input, while a test covers only the cases that it tries. In short, these things are proved:
- Payouts never exceed the fund.
- Each payout covers the oldest minutes first, and scales a short month equally. It loses no minute, pays none twice, and never changes once it's made.
- Only a stylist can log, correct or delete their own entries. Only an owner can change the gifts or the rate, or approve or strike minutes.
- When stylists and supporters look up their own entries, requests, strikes, pay or gifts, they're sent nobody else's.

The screens, the payroll file, the salon's date and the links in invitations are only tested. So is that payday comes by itself, and that each figure is saved as it was entered. Nothing can show that the minutes which someone logs are true.

The rest of this section has the details.

### What's proved
**These are proved of the function that divides the money,** for any fund and any unpaid minutes, unless the numbers overflow and it stops:
- The shares add up to no more than the fund.
- No minute is paid while one from an earlier month is left waiting.
- A month is paid in full if the fund covers it and those before it. Otherwise everyone in it gets the same fraction, which is all that the remaining money allows, rounded down to whole minutes.

**These are proved of every change that the server can make:**
- The fund is every gift less all the pay, and never goes below zero.
- Only the owner changes gifts, the rate, the time zone or what has been handed over.
- Only an owner is recorded as sending an invitation, and only in their own name. Nobody else takes away the record that one has ended.
- Only its stylist logs, corrects or deletes an entry. The owner can only set it aside or count it again.
- Only an owner makes a set-aside entry count again, and no correction does.
- A month closes on the 3rd of the next. From then on, no entry joins or leaves it, and only the owner can change which minutes count, by setting an entry aside or counting it again. From the 5th, no entry in it is corrected.
- Once last month has closed, no change of time zone reopens it.
- No change raises a stylist's day above 480 minutes, counting entries that are set aside and requests that are waiting or approved. A day that was saved with more can't rise.
- No entry is given a day in the future, or in a month whose payday has come. Payday is the 5th of the next month.
- A month is paid out only once, only after it has ended, and before payday only by the owner. Its payout and its entries then never change.
- The first payout is for the month of the earliest entry, and each later one is for the month after the last.
- Only its stylist makes or withdraws a request for late minutes, and nobody rewrites or removes one. It's for a day in one of the three latest months that have been paid out. Once it's declined or withdrawn, it never changes.
- Only an owner approves, declines, strikes or undoes. So nobody else adds to or strikes from what's owed for a paid-out month.
- Each approval and strike is for the next payout, and never changes once that's made.
- No more is struck than the last payout carried for that stylist and month, so what's owed is never below zero.
- A month's minutes all have one rate.

**These are proved of every payout that it saves:**
- It loses no minute, and pays none twice. What it *owes* a stylist is that month's entries that aren't set aside, plus the minutes that the last payout carried, plus the late ones approved for it, minus those struck.
- It saves just that as a *share*, for each stylist and each month worked. A share records its late and struck minutes, even if nothing is left to pay.
- Its shares are those that the function above gives for the whole fund, so the oldest minutes come first and a short month is scaled equally.
- New minutes get the rate that the owner has set, and carried and late ones get their month's. A month that had no minutes gets the rate that's set when a payout first takes some in.
- It records the fund that it was paid from. Its amount, and its minutes logged, covered and carried, are the sums of its shares. Those logged include the late ones, less those struck.
- Each share is counted for, paid to and owned by the same stylist, and is filed under the month that was worked.

**This is proved of payday.** Once there's a rate, the hourly job pays the next month if its payday has come, and none of the rules above refuses that payout.

**These are proved of the figures that are sent for a "Next payout" card:**
- Its lines add up to its minutes and its pay.
- A stylist's card has a line for each month worked, with just the minutes that the payout owes them, at that month's rate. So it counts none that's been paid, set aside or struck, or that's waiting for approval. That's what they're owed, and a short fund pays less.
- A stylist's card is never for a month that has been paid out. After the first payout, it's for the next one. It gives an amount once there's a rate, and not before.
- Supporters are refused a card, and stylists never are.
- No line of an owner's card counts more minutes than the payout owes them. Its month, its rates and that it leaves nothing out aren't proved.

**These are proved of what stylists and supporters are sent when they look something up,** in src/privacy.stet:
- Someone's payslips depend only on their own shares, handovers and name. In a short month, their own share does tell them how far the fund stretched.
- Their list of entries depends only on their own entries, the owner's settings, the time and which months have been paid out.
- Their lists of requests and strikes depend only on their own, and on which months have been paid out.
- A stylist's "Next payout" card depends only on their own entries, shares, requests and strikes, the owner's settings, the time, which months have been paid out and each month's rate. So it says no more about the fund than their payslips do.
- Their list of gifts depends only on their own gifts and the owner's settings.
- The monthly totals depend only on the payouts' saved totals, though those can give something away, as "What the owner should know" says. Stylists are refused them: the check of their role is proved, and that it's always made is only tested.

### Where the proofs stop
The proofs take Stet's store and sign-in on trust, and take the salon's date as it's given. They say nothing of a call that panics, as it would if a number overflowed, which saves nothing. They take every entry, approval and gift as true, so false minutes are paid like any others. The proofs of privacy cover just the seven lookups above, one account at a time. They don't cover how long a reply takes, or what someone is told when a change of theirs is refused. The proofs about changes don't cover rows that another release saved.

### What's checked in other ways
**The server checks its rules as it runs.** Every rule about changes and payouts above is also tested on each change, which isn't saved if it fails. Two more are checked in that way, and aren't proved: that only the owner sets someone else's name, and that no invitation is left open whose recorded sender is disabled or isn't an owner. A new release won't start unless the saved fund adds up and isn't below zero, every share is filed rightly, every payout's totals are those of its shares, each month has one rate, and no more is struck than was carried.

**The compiler checks some more.** The tests don't compile if an entry, a request or a strike gains a field, and today none of their fields is text. Only the six functions listed in src/main.stet can open a saved entry, request, strike, gift or share, though any code can tell whose it is, an entry's or a share's month, and a month's rate. src/state.stet can also find a stylist's entries and requests by day, and only gives those to the rules, the owner and that stylist. No change may skip its proof.

### What's only tested
- Payday comes by itself and doesn't panic, valid calls from the owner and the stylists are accepted, and payslips and monthly totals show the saved figures rightly. src/ledger.tests compares those with a ledger kept by hand, over generated histories with changes of rate, late minutes, strikes, early payouts and outages.
- Over a whole history, each stylist's minutes for a month, plus those approved, less those struck, equal those paid plus those still owed. Each payout's step in that sum is proved, and src/ledger.tests adds up the whole from what people are shown.
- A card's lines are oldest first, and before the first payout it's for the right month. src/ledger.tests also compares each stylist's card with the ledger before every payout.
- An owner's card matches their part of the overview. That's tried on a few cases, one of which has carried, late and struck minutes.
- An entry, a gift, a rate, a request or a strike is saved as it was entered. A refusal gives its reason, and a decision from a screen that's out of date is refused.
- A stylist's change is taken whenever the rules allow it, and an entry is marked when it's corrected and waiting. The overview counts those, and asks the owner to check a closed month. src/timesheet.tests compares those with a timesheet kept by hand, over generated steps around a month's close.
- Pay can't be marked as handed over twice, and an Undo erases only the handover that its screen showed.
- Earlier releases' data still opens. src/first_release/, src/second_release/ and src/third_release/ have samples of it.
- An ended invitation lets nobody in, an earlier version's invitations end, and inviting someone again never changes their role. src/roster.tests compares who gets in, and as what, with a roster kept by hand, over generated changes to people's accounts.
- A gift's name and account are saved as one owner entered them, a new entry's or gift's day follows the salon's date, and Search finds a row by what it shows.
- The salon's date, the owner's forecasts and pay sheets, the payroll file and everything on the screens are right.
- No other route tells someone about another's entries, requests, strikes, pay or gifts, and someone who wasn't invited learns nothing about the fund.

## Working on it
NOTES.md has the rules, and AGENTS.md says how to keep them. Start reading at src/sharing.stet, which divides the money. src/state.stet and src/adjustments.stet have the data, src/rules.stet has the rules that every change follows, src/audit.stet tests a payout for them, and src/access.stet says who may see what. The screens are in site/src/, and the tests' helpers are in src/salon.tests.

These two commands prove the claims and run the tests, which takes about a quarter of an hour.

    stet prove --thorough
    stet test --thorough --scripts

`stet run --watch` follows your edits, and serves the page at http://127.0.0.1:8081. The links that it prints still say 8080, so change that to 8081 before you open one.

### The page's parts
The page uses Stet's look, data tables, dialogs, menus, toasts, tooltips, comboboxes and icons. It leaves out the tabs widget, since each screen has its own address. The clock faces and the bars are its own, since there's no part for charts.

## Putting it online
Stet's pages are experimental, and `stet doc KNOWN.pages` lists their known bugs.

For a hosting service, run `stet release --verify --target x86_64-linux-gnu` and then `stet deploy docker`, which adds a Dockerfile and out/backup. Ship everything in out/, and give it these settings. `stet doc DEPLOY BACKUPS` has the rest.
- HOST=0.0.0.0 serves other machines, and PORT is 8080 by default. HOSTS lists the names that people call it by, separated by commas, such as notes.example.com or a router's nas.lan or nas.fritz.box. The server refuses any other, apart from an address or a local name such as localhost.
- STET_BEHIND_PROXY=https says that a proxy in front of it handles TLS. With no proxy, as on a local network, set it to `none`. Passwords and cookies then travel unencrypted.
- DATA is the folder that it saves in, which has to be on a disk that lasts. After the first start, set DATA_THERE=1, so that it won't start empty if that disk is missing. Back it up with `out/backup --from FOLDER --to NEW_FOLDER`, and never with cp. Do that before an upgrade too, since an earlier release may refuse data that a later one has opened.
- OWNER_EMAIL and OWNER_PASSWORD add the owner. Use an address that's yours, since its mail can reset the password. If no owner can sign in, a new address adds another. Owners can demote or disable each other.
- SMTP is the mail relay's HOST:PORT, and SMTP_LOGIN is user:password@HOST if it needs a login. MAIL_FROM is the sender's address, and SITE_URL is where a mail's links lead.
