# Reviews

## 2027-01-07, at f3e50ec (after reinstating was added)

**No bug found.**

### What was tried
All of it went through a separate program that added the package with `stet add`.

- About 2,500 random studies and plans of 1 to 8 conditions (640,000 calls), against a model that
  was written for this review. They mixed dropouts, exclusions, reinstatements, quota changes,
  `from_study`, saving and loading, and recruiting by the report. Every place, count and holder
  named by `:place_taken` agreed. In 3,000 more, earlier finishers were excluded and replaced in the
  middle of recruiting, and each study ended balanced.
- 300 random runs with nobody reinstated, against the version before the ticket (7e5fa6a). Orders,
  reports and saved text were the same.
- A saved study and a saved plan: cut short at every byte, doubled, with a repeated field, each
  loaded as the other, and with 40,000 random edits. Each was refused, or loaded just as written.
- Odd ids, reasons and names (empty, NUL, quotes, commas, line endings, wide characters, 100 KB),
  and quotas, set numbers and random numbers at the edges of their ranges and of an Int.
- A million people with 1 or 2 conditions, 200,000 with 7 and the same set every time, and 2,500
  with 1,001. No step took 5 s.
- The README's three programs. The compiler refuses a caller who edits a group's study or `sets`.

### Gaps for the owner to decide
Each follows from what README.md or NOTES.md says, and could hurt a user. The worst is first.

1. **One enrollment can make a mistake permanent.** With A and B and a quota of 10, p1 and p2
   finish, p1 is excluded by mistake, and p3 enrolls. Reinstating p1 is refused with `:place_taken`,
   though the group has 8 to recruit, and p1 can't enroll again. So the usable result that the
   ticket wanted to save is lost, unless p3 leaves. Where people enroll all the time, that will be
   the usual outcome. This is the open question in NOTES.md.
2. **A report can ask for 13 people where 1 would do.** With A to D, let the finished orders be
   ABCD, ACDB, ADBC, BADC, BCAD, BDCA, CABD, CBDA, CDAB, DACB, DBAC and DCBA, and let everyone else
   drop out. That's balanced. Exclude whoever had DCBA, and the report asks for 13, though DCBA
   alone would do. The next newcomer needn't get it: here they got ADCB, and 12 were still asked
   for. It takes four conditions or more, and gaps in several sets.
3. **A seeded study repeats its sets if only the study is saved.** Fill a set of six conditions with
   `random.new(1)`, save, and go on with a fresh `random.new(1)`. The second set is drawn just as the
   first was, with no warning. It's balanced, but predictable. The README says to save `rng` too.
4. **What looks the same can count as two.** "ann", "Ann" and "ann " each get an order, so someone
   whose id is typed twice can see every condition twice. "cola" and "cola" with U+200E after it are
   accepted as two conditions, and print alike.
5. **Loading doesn't notice every edit.** Delete the last participant from a saved study, and it may
   still load, without their result, and they can enroll again. Sorting the participants by id can
   get a file refused, with a message that doesn't mention their sequence.
