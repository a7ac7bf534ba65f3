# The Extra Time Fund

A web app for a sensory-friendly salon. Stylists log the minutes that a haircut took beyond a normal appointment, and the owner records gifts. On the 5th of each month the app shares the fund among the unpaid minutes, oldest first, and gives the owner a pay sheet. Supporters see how many minutes the fund has covered. NOTES.md has the rules, and the questions that the brief leaves open.

    OWNER_EMAIL=you@example.com OWNER_PASSWORD=… stet run --watch

Open http://127.0.0.1:8081, sign in, set the rate, and invite the stylists from People. With no mail settings, invitations and codes are printed in the log. That command and the tests need Node 22.15 or later.

    stet prove --thorough
    stet test --thorough --scripts

Start reading at src/sharing.stet, which divides the money. src/state.stet has the data, src/rules.stet has the rules that every change follows, and src/access.stet says who may see what. The screens are in site/src/.

## What's proved, and what's only tested

**Proved of the function that divides the money,** for any fund and any unpaid minutes, unless the numbers overflow and it stops:
- The shares add up to no more than the fund.
- No minute is paid while one from an earlier month is left waiting.
- A month is paid in full if the fund covers it and those before it. Otherwise everyone in it gets the same fraction, which is all that the remaining money allows, rounded down to whole minutes.

**Proved of every change that the server can make:**
- The fund is every gift less all the pay.
- Only the owner changes gifts, the rate, the time zone or what has been handed over.
- Only its stylist logs, corrects or deletes an entry. The owner can only set it aside or count it again.
- A month is paid out only once, and only after it has ended. Its payout and its entries then never change.
- Only the month that's next is paid out, and only the owner can do that before payday. No entry is dated ahead, or back past a payday. Working out today's date, the payday and which month is next is only tested.

**Checked on every change,** which isn't saved if it fails: the fund isn't below zero, a payout's shares are those that the proved function gives, and no minute is lost or paid twice.

**Checked by the compiler:** an entry has no field for text. Only the five functions listed in src/main.stet can open a saved entry, gift or share, and the one that serves stylists and supporters is proved to open only their own.

**Only tested:** that pay is the covered minutes times the rate, that payday comes by itself, that the totals and everything else on the screens are right, and that no reply tells someone about another's entries, pay or gifts. The totals themselves can give something away in a very small salon, as NOTES.md says.

## The page's parts
It uses Stet's look, data tables, dialogs, menus, toasts, tooltips, comboboxes and icons. It leaves out the tabs widget, since each screen has its own address. The clock faces and the bars are its own, since there's no part for charts.

## Putting it online
Stet's pages are experimental, and `stet doc KNOWN.pages` lists their known bugs.

For a hosting service, run `stet release --verify --target x86_64-linux-gnu` and then `stet deploy docker`, which adds a Dockerfile and out/backup. Ship everything in out/, and give it these settings. `stet doc DEPLOY BACKUPS` has the rest.
- HOST=0.0.0.0 serves other machines, and PORT is 8080 by default. HOSTS lists the names that people call it by, separated by commas, such as notes.example.com or a router's nas.lan or nas.fritz.box. The server refuses any other, apart from an address or a local name such as localhost.
- STET_BEHIND_PROXY=https says that a proxy in front of it handles TLS. With no proxy, as on a local network, set it to `none`. Passwords and cookies then travel unencrypted.
- DATA is the folder that it saves in, which has to be on a disk that lasts. After the first start, set DATA_THERE=1, so that it won't start empty if that disk is missing. Back it up with `out/backup --from FOLDER --to NEW_FOLDER`, and never with cp.
- OWNER_EMAIL and OWNER_PASSWORD add the owner. Use an address that's yours, since its mail can reset the password. If no owner can sign in, a new address adds another. Owners can demote or disable each other.
- SMTP is the mail relay's HOST:PORT, and SMTP_LOGIN is user:password@HOST if it needs a login. MAIL_FROM is the sender's address, and SITE_URL is where a mail's links lead.
