# Reviews

## 2027-01-08, at d9e7ecf

I found four small bugs, and none in how a premiere or a section is judged.

### What I tried

All of it was on the built page, in Chromium.

- 3,000 generated films, against a separate model of README.md's rules. Every row of the report agreed, and a film needed review just when it had something to review among the things to chase. Entering each release country by country gave the same report and the same things to chase.
- Odd region names. Typing, pasting, correcting and removing entries, and saving with one half typed. Editing, renaming and reordering a region that a release names.
- Half-typed and impossible dates, the years 1880, 9999 and 20277, and odd running times and limits.
- Two tabs on one screening, undo with a form open, replacing the work and undoing that, saved work cut short, and full storage.
- 2,000 films with 12,000 screenings, in a festival of 366 days. The list took under 3 s, and each other step about 1 s.

### Bugs, worst first

Each starts from the sample.

1. **A city that has its country's name is billed as if it were the country.** Move the festival to Luxembourg, Luxembourg. Give Marrow a screening on Dec 10, 2026 in Esch, Luxembourg, and answer "No, another city".
   - Right: the billing shows that only the city's premiere is left, since the country has seen the film. README.md refuses a region that has another premiere's name, and the form says that this is why.
   - Seen: the list bills Marrow as "Luxembourg premiere", in the same words as Seven Winters, which the country hasn't seen. Marrow has two "Luxembourg premiere" cards, one lost and one holding. A section's menu offers "Luxembourg" twice, and the report repeats two headings.
2. **Saving an untouched form brings back a screening that another tab removed.** Open Night Bus to Tromsø in two tabs. Edit Nordic Frames in one, remove it in the other, and then press Save in the first without changing anything.
   - Right: it stays removed, or the form says that it has gone. README.md says that a form saves only the fields that were changed in it, and called it proved that an untouched one takes back nothing.
   - Seen: the booking returns with no message, and the World, International and Europe premieres go from "Holds" to "Lost". A comment in the code says that this is meant, so the owner may prefer to change the rule.
3. **Enter doesn't take a region's whole name if it has a semicolon.** Give the festival a region of Portugal, Spain and Morocco called "Iberia; Maghreb". In Paper Herons' "Blocked in", type that name, as the list shows it, and Enter.
   - Right: one entry, the region. The ticket says so, and README.md excepts only a comma.
   - Seen: two entries, and Save says "“Iberia” isn't in the list". If that region is called "Spain; Portugal", the two countries are saved in its place and its premiere is lost. Clicking it in the list works.
4. **A region whose countries haven't changed is marked "(earlier)".** Block Paper Herons' release in Europe. In the festival's form, remove Russia, add it again and save. Then edit the release.
   - Right: the entry is still "Europe". README.md marks it only once the countries differ.
   - Seen: it's "Europe (earlier)", with no note to say why. Europe can be added beside it, which reads "Online worldwide except Europe and Europe". No verdict changes.

### For the owner to decide

These follow README.md, or it's silent on them, but each could hurt.

1. **Should a release follow later changes to the region?** It doesn't, and the festival's form, the list of films and the things to chase don't say that any release is affected.
   - Block Paper Herons' release in Europe, and then add Cyprus to Europe. The film drops from a Europe premiere to a Portugal one. Its screenings explain why, unless the region was renamed too, say to "European". Then the card says only that the European premiere is spoiled by "Online worldwide except Europe".
   - It can also promise too much. Give Marrow a past release in Europe, then add Cyprus and move the festival to Nicosia. Marrow is billed as a Cyprus premiere, and is "Eligible".
2. **Should a region's name be allowed a comma?** Typing "Europe, Middle East and Africa" in full makes two entries and stops the form, though the ticket says that Enter takes the whole name.
3. **Should two tabs' entries in one release be kept together?** If one tab blocks Peru, and another that already had the form open then blocks Japan, Peru is dropped with no message, since a place is one field.
4. **Should an open form outlast its film?** If another tab removes the film, the form closes and what was typed is gone, even if the removal is undone.
5. **Should there be a way to take back the page's view of a city's name?** With the festival in Komló, Hungary, a screening in Kömlő, which is another place, loses the city's premiere and asks nothing. The other way round, once "TBC" is answered as another city, a later screening in "TBC" leaves the Porto premiere holding, with nothing to chase.

## 2027-01-08, a second review, at 2e88752

I found three bugs, all in saving or undoing, and none in how a premiere or a section is judged. The first two lose work, but only once the browser's storage is full. The code hasn't changed since the review above, so its bugs and questions are still open.

### What I tried

All of it was on the released page, in Chromium, and where the review above didn't look.

- The film's own screen, for 400 generated films and 8 generated sections, against a separate model of README.md's rules. The tickets, the marks on conditions, the cards and the screenings that they name, the timeline on the proposed day, the host's rows of the tree and each screening's effects all agreed. All but the tickets and marks were also checked as a section counts.
- The section editor: odd limits, clicking elsewhere while typing, and another tab's save while typing.
- Double clicks on Remove and Withdraw, and into a form as it opens. Escape, and Ctrl+Z behind a form.
- Backups that were cut short, doubled, reformatted, in other encodings or too large to store, and leaving in the middle of a restore.
- Undo in a tab that was frozen, came back by Back, or had failed to save, and after a long session.
- Five browser languages, time zones from UTC−11 to UTC+14, city names in Hindi, Thai, Japanese and Russian, titles that look like formulas in the report, and the list's order and pages.
- One film with 300 screenings, which opened in under 2 s.

### Bugs, worst first

Each starts from the sample. For the first two, the "large backup" is the sample's with its films repeated to 10,000 under new ids (5.3 MB), which is too much to store. Both also happen with just the sample, if something else on the same site has filled the storage: then add a film in place of restoring.

1. **After a failed save, Undo erases what another tab has saved.** Open two tabs. In the first, restore the large backup, which warns that it couldn't be saved. In the second, move The Salt Cartographer's "Cinema release" to Dec 1, 2026, and add a film. Both are saved, and outlast a reload. Then press Undo in the first.
   - Right: the second tab's work stays. README.md says that changes can be undone only until another tab saves one, and Undo is switched off then if no save has failed.
   - Seen: the new film is gone, the release is back in May, and the World, Europe and Portugal premieres go from "Lost" to "Holds". Neither tab says anything. Undo is off in the second tab, and neither Redo in the first nor a reload brings the work back.
2. **Once the warning of a failed save is dismissed, later changes are lost with no warning.** Restore the large backup, and press Dismiss on "Your changes couldn't be saved on this device." Add a film, give it a screening, and reload.
   - Right: the page warns again, since these changes weren't saved either. README.md says that it warns of a change that wasn't saved.
   - Seen: both forms close as if they had saved, and nothing on the screen says otherwise. The reload asks nothing, and then says "This film isn't in the programme."
3. **Undo stops after 100 changes.** Remove Marrow. Open Night Bus to Tromsø, and click its first two days in turn, 100 clicks in all. Then press Undo until it's switched off.
   - Right: Marrow is back. README.md says that changes can be undone until a reload or another tab's save, and gives no other limit. The owner may prefer to have it give this one.
   - Seen: Undo is off after 100 presses, and Marrow is still gone.

### For the owner to decide

These follow README.md, or it's silent on them, but each could hurt.

1. **Should "or show the film before it" be said when that wouldn't help?** Give Night Bus to Tromsø a booking in Oslo ten days before the festival. The card for Nordic Frames still offers going first to keep the World premiere, though no day of the festival has one. The Oslo booking does get its own card.
2. **Should Escape throw away a half-filled form without asking?** In City, it closes just the suggestions if there are any, as for "Lis" in Portugal. If there are none, as for "Vigo" in Spain, it closes the form, and all that was typed is gone. Back asks first, and a click outside is ignored.
3. **Should the report say that a proposed date is outside the festival?** The list and the film's screen do. Propose The Salt Cartographer for 100 days before the opening, and the report has it as "Eligible", with nothing to point the date out.
4. **Should two copies of the page on one site share their work?** With a copy in each of two folders, say one for each festival, removing Marrow in one removes it in the other.
5. **Should a film of unknown origin be refused when no likely origin could get it in?** Clear Marrow's countries, leave it just a past worldwide release that's blocked in Portugal, and have Main Competition ask for an international premiere. The section says "Needs review", though only a co-production of every country but Portugal could pass.
