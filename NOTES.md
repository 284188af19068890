# Notes

## Rules that must always hold
Rules 1, 2, 7, 12 and 13 have known exceptions, which are among the [limits in README.md](README.md#limits). Rules 5 and 6 are about the installations as they were counted.

1. One installation described by two files counts once.
2. A patch never needs its own license.
3. A suite and its components on one computer need one license, unless the suite is folded away as another program's helper.
4. No license is used beyond its quantity.
5. No license is used outside its terms. This and rule 4 hold whichever ways are chosen.
6. No shortage is reported that reassigning licenses, along with another way for one computer or moving one gathered suite, would remove, unless a computer involved is listed as not settled.
7. No evidence disappears: every file that describes software, or that can't be read, is cited in the report.
8. The counts are the same whatever the files are named.
9. No link or folder makes another paid product free.
10. A gathered suite never takes a license that lacks `covers_components`, and no program is counted both in it and elsewhere.
11. No more installations are short than if no license had `covers_components`.
12. A tag that's cited as superseded needs no license, and whatever finally replaced it is counted on the same computer.
13. Programs that share a helper don't thereby become one installation. But a helper that the terms take for a suite, and that nothing folds, counts as that suite and takes in its components, even if only the suite's own programs list it.

## Other rules
These add to the rules in README.md, which explains their words.

### Reading
- Frameworks, plug-ins, preferences and other XML describe no software, and only their number is reported. An .app folder's own Info.plist counts whatever its package type, if it has a name or an identifier. A computer that's named Preferences, Contents or Resources isn't taken for such a folder. Names that begin with `._` are ignored.
- A symbolic link that leaves its computer's folder or leads nowhere, a tag that's wrapped in other XML, and evidence that's in no computer's folder, are listed as not read.
- Terms are refused if they have an unknown field, a repeated name or id, or a license for an unlisted product or for a version finer than `version_parts`. So is a license for a component, if one entry of a suite makes all of the licensed versions count as that suite. The separately sold program that `covers_components` needs has to be paid, and may be in the suite at any version or depth.

### Versions and editions
- A version is the numbers that it begins with, and zeros at the start of the first count toward its 18 digits. A property list's is CFBundleShortVersionString, or else CFBundleVersion if that has a dot. A 2009 tag's is its numbers, or else its version's name if they're all zero.
- A file with a vague or unknown version joins a more exact one of the same product on its computer: one with the same tagId, or else one that holds it or that it holds, or else one that's part of the same thing, or else the oldest.
- Editions that differ only in case are one. A file with no version takes an edition only from tags with none. An assumed edition meets `patches` rules too. Which tags count is judged before any edition is assumed.

### Corrections, patches and upgrades
- A tag with a higher tagVersion speaks for all tags with the same id on its computer, even if it's a patch, an installer or a supplement. They're cited as outdated, and neither they nor their links count.
- A tag is a patch if it says so, or links to what it patches, and so is whatever is inside a patch's .app folder. A patch's version never changes an installation's. One with several links follows the first that finds a tag. Installers (corpus tags), and patches and supplements whose software wasn't found, are listed under "Not installations".
- A 2009 tag is the same patch as a 2015 tag that's a patch by its own words or by a `patches` rule, whatever its tagVersion, but not as one that's outdated or only inside a patch's folder. Ids and names are compared ignoring case, and versions with no numbers by their text. The 2009 tag's own `component_of` links are ignored.
- A tag is superseded even if the tag that supersedes it is too, and every other file counts as it would without it. Its supplements and outdated tags are cited with it, among the patches. A 2009 tag can be superseded, but has no such link. A tag that would count as a paid product gives way only if what finally replaced it is the same product, or is part of a paid installation in every way. Where the ways are too many to try, that has to be a paid product that no free suite lists. Otherwise the tag counts, and supersedes older tags as usual. Several replacements that it may give way to are ordered by their headings, before anything is gathered.

### Links, folders and helpers
- A part that's linked to several programs folds into the nearest, and then the first by name and version. Links come before folders, and of a part's several copies, the outermost decides. In a circle of links, the last by name and version is the one that counts. Sharing a tagId is no link.
- A 2009 link, in either direction, leads to no tag whose tag_creator_regid differs from the link's, ignoring case. If either gives none, unique_id decides. A 2015 tag or link never gives one.
- A link or a folder never folds a paid program into a free or unrecognized one, or into a component that may have come in a free suite. One that's sold separately folds only into a suite that lists it, or into another release of itself. A suite never folds into a product that the terms list in it, at any version or depth, or into a free release of itself if that would make a paid component free. If other programs would lead a suite into its own component, or make a paid program free, it counts as if it had no link or folder to another product. Its own parts stay with it.
- An application's own tag and helpers count as its release, even if they give another, though their versions can change its suite. A folder folds neither another paid product's tag, nor an application that also has an .app folder which stands alone.
- A tag is a helper of a release if it's linked as a part of it, from either end, directly or through other tags, and so is a copy with the same id. A suite that a link folds takes in no component that it's a helper of. For one that a folder folds, a program is inside only if all of its files are, in any of the host's folders that holds the suite.
- A bundled copy's versions are those of all its files in the folder, including its own tag. Of several tags in no folder, each has to agree with one.

### Suites and ways
- Where suites list only some versions of a component, the other versions count as the component itself, and can be licensed. So does a version that's too vague to tell, unless a suite that could have it is installed.
- A component that may have come in a free suite needs no license, unless a chosen way narrows it to a paid suite. One that's sold separately is free only where the free suite is installed or a chosen way narrows to it, and takes along its own helpers and its free or unrecognized parts.
- A suite with a vague or unknown version takes in the separately sold components of just one release: the one that it's linked to, or else the one that saves the most licenses, then the one with the most components, then the oldest. Its own version stays as vague. Such suites choose after those with exact versions.
- Ways are tried only if something is short, and each is judged with all licenses reassigned. Computers choose in order of name, again and again until none changes. They first choose as if no license had `covers_components`, and gather, in any of their ways, only if something is still short. Of equally good ways, a computer takes one with the fewest gathered suites, then its usual way, then, if it gathers any, one with the fewest installations. After that it stays as it is, or else takes the one with the fewest new installations.
- Suites that no component, link or license connects choose apart. A search stops early after 10,000 steps of finding the fewest suites or of listing their equally few sets, or after 2,000 ways or 10,000 sets to gather for connected suites. The best found is then used, and each suite that's gathered still lessens the shortage.

### Gathered suites
- Only the releases that the terms give for the programs' versions can be on offer, and never one that's only sold inside a larger suite. So a `suite_version` of "any" needs a license for any version. So do programs of unknown version, which are gathered as "Office (version unknown)", and which Office 16 leaves out. A suite that's sold separately can be gathered into a larger one, with all that it holds.
- Whether suites take in the very same programs is judged for each as if it were gathered alone. Such an installation is ordered by its heading. One that earlier suites leave no program isn't gathered.
- A gathered suite cites its programs' files in the order of their headings, and then their patches. A patch for the suite itself stays under "Not installations".
- A gathered suite may move to a computer that gathers any release of it, or of any suite in its heading. Both computers otherwise keep their ways. Which of several helpful moves is made can depend on the computers' names.

### Licenses
- Against a license's versions, a missing part counts as 0, so Plot 2 is taken for 2.0. Where `version_parts` is 1, a license for 16.0 is one for all of 16.
- A suite that's known only by components which several suites share can take a license for any of those suites. Unrecognized products take no license, and don't change the exit code.
- Among the assignments with the least shortage, the fewest units that expire are used, and then the most that were bought for the very release. An expired license has no spare units.
