# Reviews

## 2027-01-07, at f3e50ec (after reinstating was added)

**No bug found.**

### What was tried
All of it went through a separate program that added the package with `stet add`.

- About 2,500 random studies and plans of 1 to 8 conditions (640,000 calls), against a model that
  was written for this review. They mixed dropouts, exclusions, reinstatements, quota changes,
  `from_study`, saving and loading, and recruiting by the report. Every place, count and holder
  named by `:place_taken` agreed. In 3,000 more, earlier finishers were excluded and replaced in the
  middle of recruiting, and each study ended balanced.
- 300 random runs with nobody reinstated, against the version before the ticket (7e5fa6a). Orders,
  reports and saved text were the same.
- A saved study and a saved plan: cut short at every byte, doubled, with a repeated field, each
  loaded as the other, and with 40,000 random edits. Each was refused, or loaded just as written.
- Odd ids, reasons and names (empty, NUL, quotes, commas, line endings, wide characters, 100 KB),
  and quotas, set numbers and random numbers at the edges of their ranges and of an Int.
- A million people with 1 or 2 conditions, 200,000 with 7 and the same set every time, and 2,500
  with 1,001. No step took 5 s.
- The README's three programs. The compiler refuses a caller who edits a group's study or `sets`.

### Gaps for the owner to decide
Each follows from what README.md or NOTES.md says, and could hurt a user. The worst is first.

1. **One enrollment can make a mistake permanent.** With A and B and a quota of 10, p1 and p2
   finish, p1 is excluded by mistake, and p3 enrolls. Reinstating p1 is refused with `:place_taken`,
   though the group has 8 to recruit, and p1 can't enroll again. So the usable result that the
   ticket wanted to save is lost, unless p3 leaves. Where people enroll all the time, that will be
   the usual outcome. This is the open question in NOTES.md.
2. **A report can ask for 13 people where 1 would do.** With A to D, let the finished orders be
   ABCD, ACDB, ADBC, BADC, BCAD, BDCA, CABD, CBDA, CDAB, DACB, DBAC and DCBA, and let everyone else
   drop out. That's balanced. Exclude whoever had DCBA, and the report asks for 13, though DCBA
   alone would do. The next newcomer needn't get it: here they got ADCB, and 12 were still asked
   for. It takes four conditions or more, and gaps in several sets.
3. **A seeded study repeats its sets if only the study is saved.** Fill a set of six conditions with
   `random.new(1)`, save, and go on with a fresh `random.new(1)`. The second set is drawn just as the
   first was, with no warning. It's balanced, but predictable. The README says to save `rng` too.
4. **What looks the same can count as two.** "ann", "Ann" and "ann " each get an order, so someone
   whose id is typed twice can see every condition twice. "cola" and "cola" with U+200E after it are
   accepted as two conditions, and print alike.
5. **Loading doesn't notice every edit.** Delete the last participant from a saved study, and it may
   still load, without their result, and they can enroll again. Sorting the participants by id can
   get a file refused, with a message that doesn't mention their sequence.

## 2027-01-07, at a963191 (a second look, where the review above didn't go)

**No bug found.**

### What was tried
All of it went through separate programs that added the package with `stet add`.

- 1,200 random studies saved by four earlier versions, back to the first (3072fd2). Each loaded
  unchanged, gave recruits just the orders that its report listed, and ended balanced. They also
  loaded with sorted keys, CR LF, a byte-order mark or `"reason": null`.
- Every saved study of two conditions with up to four people and two given sets (209,715 files).
  Just the 2,705 that keep the rules loaded, and recruiting by the report balanced each.
- 4,000 tasks sharing one plan, with each id sent to two groups, and with dropouts, exclusions and
  reinstatements meanwhile. Both groups ended done and balanced, at their quotas.
- A study or a plan inside a caller's own record, as JSON and as bytes. Saving a study with its
  `rng` and restarting before every enrollment gave the same orders as one run did.
- A source of random numbers that fails at each draw in turn, which changed nothing. Over 12,000
  studies each of 2 to 5 conditions, seeded and not, the first, last and next set's first places got
  every order about equally often.
- 140 random plans in native, JavaScript and WebAssembly builds, which saved and printed the same
  text. `stet release` of the package passes.
- Printed reports with Hebrew, Persian, Thai, Hindi, Chinese, emoji and numbers as names.
- 10,000 people with lookups after every call, with 100 conditions or with names of 2 KB. No step
  took 2 s.

### More gaps for the owner to decide
Each was reproduced, and is something that an owner could fairly accept. The worst is first.

1. **The printed report can ask for an order that someone is already doing.** With A and B, p1
   finishes AB while p2 is active with BA. The report says `1 more completion would restore balance:
   B, A`, and doesn't say that p2 has it. Recruit p3 for that, and a second set is opened: once both
   finish, the study is unbalanced and needs a fourth person. The README says what to go by while
   some are active, but the printed report's only hint is `1 active`.
2. **An enrollment can't be taken back, nor can the set that it opened.** Enroll ann in north when
   south was meant, and mark her as a dropout. South refuses her for good, and she counts as one of
   north's dropouts. Or let p1 and p2 finish, and p3 enroll and drop out. The study is balanced with
   2 results, but `from_study` and `set_quota` refuse a quota of 2, so the group can't be done
   without a whole set more.
3. **Right-to-left names can be misread in a printed report.** With cola, תה (tea), קפה (coffee)
   and water, the text is right, but Unicode's display rules (tried with FriBidi) rearrange it. The
   needed order cola, water, coffee, tea shows from left to right as cola, water, tea, coffee. Tea's
   row of counts, `0 0 1 0`, shows as `0 1 0 0` under headings that still run from 1 to 4.
4. **Ignoring case refuses some real lists, and misses some repeats.** The genotypes AA, Aa and aa
   are refused as repeats, so they have to be renamed. Turkish "IŞIK" and "Işık" differ only in
   case, but are accepted as two conditions, since `unicode.name_key` has Unicode's default rules.
5. **A saved `rng` changes if JavaScript rewrites the file.** Save a study of A to F with
   `random.new(7)`, as the README advises, and pass the text through `JSON.parse` and
   `JSON.stringify`. The generator's long numbers are rounded, the file loads with no warning, and
   the first order is ACFDEB and not CDFBAE. Sets stay balanced, but the seed no longer repeats them.
