# Reviews

## 2027-01-08, at d9e7ecf

I found four small bugs, and none in how a premiere or a section is judged.

### What I tried

All of it was on the built page, in Chromium.

- 3,000 generated films, against a separate model of README.md's rules. Every row of the report agreed, and a film needed review just when it had something to review among the things to chase. Entering each release country by country gave the same report and the same things to chase.
- Odd region names. Typing, pasting, correcting and removing entries, and saving with one half typed. Editing, renaming and reordering a region that a release names.
- Half-typed and impossible dates, the years 1880, 9999 and 20277, and odd running times and limits.
- Two tabs on one screening, undo with a form open, replacing the work and undoing that, saved work cut short, and full storage.
- 2,000 films with 12,000 screenings, in a festival of 366 days. The list took under 3 s, and each other step about 1 s.

### Bugs, worst first

Each starts from the sample.

1. **A city that has its country's name is billed as if it were the country.** Move the festival to Luxembourg, Luxembourg. Give Marrow a screening on Dec 10, 2026 in Esch, Luxembourg, and answer "No, another city".
   - Right: the billing shows that only the city's premiere is left, since the country has seen the film. README.md refuses a region that has another premiere's name, and the form says that this is why.
   - Seen: the list bills Marrow as "Luxembourg premiere", in the same words as Seven Winters, which the country hasn't seen. Marrow has two "Luxembourg premiere" cards, one lost and one holding. A section's menu offers "Luxembourg" twice, and the report repeats two headings.
2. **Saving an untouched form brings back a screening that another tab removed.** Open Night Bus to Tromsø in two tabs. Edit Nordic Frames in one, remove it in the other, and then press Save in the first without changing anything.
   - Right: it stays removed, or the form says that it has gone. README.md says that a form saves only the fields that were changed in it, and called it proved that an untouched one takes back nothing.
   - Seen: the booking returns with no message, and the World, International and Europe premieres go from "Holds" to "Lost". A comment in the code says that this is meant, so the owner may prefer to change the rule.
3. **Enter doesn't take a region's whole name if it has a semicolon.** Give the festival a region of Portugal, Spain and Morocco called "Iberia; Maghreb". In Paper Herons' "Blocked in", type that name, as the list shows it, and Enter.
   - Right: one entry, the region. The ticket says so, and README.md excepts only a comma.
   - Seen: two entries, and Save says "“Iberia” isn't in the list". If that region is called "Spain; Portugal", the two countries are saved in its place and its premiere is lost. Clicking it in the list works.
4. **A region whose countries haven't changed is marked "(earlier)".** Block Paper Herons' release in Europe. In the festival's form, remove Russia, add it again and save. Then edit the release.
   - Right: the entry is still "Europe". README.md marks it only once the countries differ.
   - Seen: it's "Europe (earlier)", with no note to say why. Europe can be added beside it, which reads "Online worldwide except Europe and Europe". No verdict changes.

### For the owner to decide

These follow README.md, or it's silent on them, but each could hurt.

1. **Should a release follow later changes to the region?** It doesn't, and the festival's form, the list of films and the things to chase don't say that any release is affected.
   - Block Paper Herons' release in Europe, and then add Cyprus to Europe. The film drops from a Europe premiere to a Portugal one. Its screenings explain why, unless the region was renamed too, say to "European". Then the card says only that the European premiere is spoiled by "Online worldwide except Europe".
   - It can also promise too much. Give Marrow a past release in Europe, then add Cyprus and move the festival to Nicosia. Marrow is billed as a Cyprus premiere, and is "Eligible".
2. **Should a region's name be allowed a comma?** Typing "Europe, Middle East and Africa" in full makes two entries and stops the form, though the ticket says that Enter takes the whole name.
3. **Should two tabs' entries in one release be kept together?** If one tab blocks Peru, and another that already had the form open then blocks Japan, Peru is dropped with no message, since a place is one field.
4. **Should an open form outlast its film?** If another tab removes the film, the form closes and what was typed is gone, even if the removal is undone.
5. **Should there be a way to take back the page's view of a city's name?** With the festival in Komló, Hungary, a screening in Kömlő, which is another place, loses the city's premiere and asks nothing. The other way round, once "TBC" is answered as another city, a later screening in "TBC" leaves the Porto premiere holding, with nothing to chase.
