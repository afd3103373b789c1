# Reviews

## 2027-01-09, of c996c3f

I read the code and its claims, and tried the page in page tests and as built, in Chromium. Three
bugs follow, worst first. A slash parts an extract's lines, and a household is saved at Hóll with
the table's own guesses.

These held: both refusals and their passages, "same name" as a reason, a split that takes a child's
merger with it, Undo and Redo of a press, double clicks on Unmerge and Remove, invalid years, a copy
that's cut short, and replacing the farm and getting it back. Forty yearly households with two
brothers called Jón merged rightly (3,900 strong matches in 3 s). An extract of 130 KB took 3 s to
paste, 5 s to mark and 7 s to correct.

### 1. A tab whose save has failed erases what another tab saved, without a word

**Input.** Have the browser's storage nearly full (I left room for 3,000 characters), and the farm
open in tabs A and B.

1. In A, paste an extract that's too long to fit. A says that its latest work isn't saved.
2. In B, paste a short one, "Guðrún Pálsdóttir". It's saved, and a third tab shows it.
3. In A, press Undo.

In a page test, put `set_storage_full(true)` and `set_storage_full(false)` around step 1. There,
pasting another extract in step 3 does the same as Undo.

**Right answer.** B's extract survives, or she's asked first. README.md says "A tab that has missed
another's work refuses your next change, and catches up", and that another tab's change ends Undo.

**What it did.** A saved over B's work. The extract vanished from storage and from B, whose Undo was
then disabled, and a reload didn't bring it back. Neither tab showed a message, and A's warning went
away. Everything that B had saved since step 1 is lost for good.

### 2. A correction that puts back a skipped line gives one sister's mark to the other

**Input.** Save this household for 1835:

    Jón Einarsson, bóndi, 40 / Gudrun Jónsdóttir, dóttir hans, 10 / Pall Jónsson, sonur hans, 8

With Correct this extract, add the line that was skipped, and mend the two spellings:

    Jón Einarsson, bóndi, 40 / Þóra Jónsdóttir, dóttir hans, 12 / Guðrún Jónsdóttir, dóttir hans, 10 / Páll Jónsson, sonur hans, 8

**Right answer.** Guðrún's mark stays on Guðrún, whose line is still there, or else the page refuses
or asks. README.md says "Correcting an extract keeps its marks on their words". Its limit is for
namesakes whose words occur as often as before, and these two aren't namesakes.

**What it did.** It saved at once. Guðrún's mark went to the new line and was renamed Þóra
Jónsdóttir, with Guðrún's age of 10, her tie and her mergers. Guðrún was left unmarked. Where she had
been merged with the Guðrún of 1840, her story quoted "Þóra Jónsdóttir, dóttir hans, 12" as her
source for "Aged 10", with no warning.

Two people who share a given name fare the same. Correcting a marked "Guðrún Jónsd., dóttir hans, 10"
to "Guðrún Pálsdóttir, dóttir hans, 12 / Guðrún Jónsdóttir, dóttir hans, 11" gave the mark to Guðrún
Pálsdóttir.

### 3. A son Kristinn counts as "a daughter called Kristín", and the button merges on that

**Input.** Save two households, and open Matches.

    1835: Jón Einarsson, bóndi, 40 / Kristín Jónsdóttir, dóttir hans, 10
    1840: Jón Einarsson, bóndi, 45 / Kristinn Jónsson, sonur hans, 3

**Right answer.** A Fair match on the births and the farm, and no button, as when the son is Páll. A
daughter and a son with different names are no clue, and a merger's grounds have to be true.

**What it did.** The card said "Each has a daughter called Kristín Jónsdóttir", though the Jón of
1840 has no daughter. That made it a Strong match. "Merge 1 strong match" merged the two, and the
life story gives that sentence as a ground. Guðný and Guðni do the same.

The sentence is also false for daughters Anna María and Anna Sigríður Jónsdóttir: "Each has a
daughter called Anna María Jónsdóttir." README.md lets those two count as a clue, but only one Jón
has a daughter of that name.

### For the owner to decide

I saw each of these. They're documented or could be meant, but can hurt.

- **The button can make one person of a Doubtful pair,** by way of others, with no reason asked. Save
  a Jón Einarsson aged 40, 43, 46 and 49 in 1835, 1840, 1845 and 1850, each with "Guðrún Pálsdóttir,
  kona hans". The first and last are Doubtful, and one press joins all four. His story then warns of
  the births.
- **Of two rival Strong matches it takes the first,** even where the other's year of birth agrees
  exactly and the first's is two years out.
- **It overrides two of her own decisions.** It merges a mention that she has counted as a person of
  their own, and a pair that she has just unmerged is on offer again for the next press.
- **Deleting one census can undo a whole life.** In the ticket's five censuses, all of a press's
  mergers hang on 1835. Deleting that extract takes People from 2 to 0. The warning says that its
  mergers go, but not that the other four years come apart.
- **Deleting an extract can drop a decision to keep two people apart,** though both are still in the
  records. Keep a Jón of 1835 and 1840 apart from one of 1845, and delete 1835. The two are a match
  again, and the warning doesn't mention it.
- **Correcting an age in the text leaves the marked age.** The story then has "Aged 40" above the
  passage "Jón Einarsson, bóndi, 60", with no warning.
- **Two Jóns who change places in a correction exchange marks unasked,** as in "Vottar: Jón á Hóli og
  / Jón á Nesi" with the farms swapped.
- **Hóll and Höll count as one farm,** in clues and in the story.
- **Some wrong guesses are ready to save.** "Einar, son of Jón's wife" makes Jón his father. In a
  household, "f. 12.3.1830" gives the age 12, "1/2 árs" gives 1, and a bare "Kristinn" is Kristín,
  female. A tab or a no-break space before a patronymic leaves it out of the name.
