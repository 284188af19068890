# Notes

## Rules that must always hold
1. One installation described by two files counts once.
2. A patch never needs its own license.
3. A suite and its components on one computer need one license, unless the suite is folded away as another program's helper.
4. No license is used beyond its quantity.
5. No license is used outside its terms. This and rule 4 hold whichever ways are chosen.
6. No shortage is reported that reassigning licenses, along with another way for one computer or moving one gathered suite, would remove, unless a computer involved is listed as not settled.
7. No evidence disappears: every file that describes software, or that can't be read, is cited in the report.
8. The counts are the same whatever the files are named.
9. No link or folder makes another paid product free.
10. A gathered suite never takes a license that lacks `covers_components`, and no program is counted both in it and elsewhere.
11. No more installations are short than if no license had `covers_components`.
12. A tag that's cited as superseded needs no license, and whatever finally replaced it is counted on the same computer.
13. Programs that share a helper don't thereby become one installation. But a helper that the terms take for a suite, and that nothing folds, counts as that suite and takes in its components, even if only the suite's own programs list it.

## Other rules
- A version is the numbers that it begins with. A file with a vague or unknown version joins a more exact one of the same product on its computer: one with the same tagId, or else one that holds it or that it holds, or else one that's part of the same thing, or else the oldest. Alone, an unknown version needs a license for any version. Zeros at the start of a first number count toward its 18 digits.
- Against a license's versions, a missing part counts as 0, so Plot 2 is taken for 2.0. Where `version_parts` is 1, a license for 16.0 is one for all of 16.
- Where the files of one release give different versions, the latest decides which suites include it.
- A property list's version is CFBundleShortVersionString, or else CFBundleVersion if that has a dot. A 2009 tag's is its numbers, or else its version's name if they're all zero.
- Editions that differ only in case are one. A file with no version takes an edition only from tags with none. An assumed edition meets `patches` rules too. Which tags count is judged before any edition is assumed.
- A tag with a higher tagVersion speaks for those with the same tagId on its computer, even if it's a patch, an installer or a supplement. They're cited as outdated, and neither they nor their links count.
- A tag is a patch if it says so, or links to what it patches. Its version never changes an installation's. Whatever is inside a patch's .app folder is a patch too.
- A 2009 tag is the same patch as a 2015 tag that's a patch by its own words or by a `patches` rule, whatever its tagVersion, but not as one that's outdated or only inside a patch's folder. Ids and names are compared ignoring case, and versions with no numbers by their text. The 2009 tag's own `component_of` links are ignored.
- A software tag doesn't count if another on its computer has a `supersedes` link to its tagId, whatever their names, and even if that one is superseded too. Its other kinds of link go with it, and every other file counts as it would without it. Patches, installers, supplements and outdated tags neither supersede nor are superseded. A link that leads back to its own tagId, directly or through other such links, is ignored. A 2009 tag can be superseded, but has no such link.
- A free or unrecognized program doesn't supersede another paid product. By rule 9, a tag that would count as a paid product gives way only if what finally replaced it is the same product, or is part of a paid installation in every way to count that computer. Otherwise it counts, and supersedes older tags as usual. Where the ways are too many to try, the replacement has to be a paid product that no free suite lists.
- A superseded tag is cited once, among the patches, with the installation that finally replaced it. Of several that it may give way to, that's the first by the name and version in its heading, before anything is gathered. Its patches, supplements and outdated tags go there too. A patch with several links follows the first that finds a tag.
- Installers (corpus tags), and patches and supplements whose software wasn't found, are listed under "Not installations".
- Frameworks, plug-ins, preferences and other XML describe no software, and only their number is reported. An .app folder's own Info.plist counts whatever its package type. A computer that's named Preferences, Contents or Resources isn't taken for such a folder. Names that begin with `._` are ignored.
- A program also folds into the one that its tag is linked to as a component, or whose .app folder it's inside. But a paid program never folds that way into a free or unrecognized one, and one that's sold separately folds only into a suite that lists it, or into another release of itself.
- No link or folder folds a suite into a product that the terms list in it, at any version or depth. So Office.app inside Draw.app counts as Office too, even if it's a helper that's mistaken for the suite. If one would do so through other programs, the suite counts as if it had no link or folder to another product.
- An application's own tag and helpers count as its release, whatever versions they give. Another paid product's tag isn't folded by its folder. Nor is an application that also has an .app folder which stands alone.
- A tag is a helper of a release if it's linked as a part of it, from either end, directly or through other tags. Where it counts as that release itself, none of its links or folders folds the release, and nor do those of a copy with the same id.
- A suite that a folder folds takes in a program only if all of that program's files are inside the folder, or a link makes it a part of the suite. The folder is any of its host's that holds the suite. A suite that a link folds takes in no component that it's linked to as a part.
- A tag or a bundled copy with no version agrees with any version. A bundled copy's versions are those of all its files in the folder, including its own tag. Of several tags in no folder, each has to agree with one.
- A 2009 link, in either direction, leads to no tag whose tag_creator_regid differs from the link's, ignoring case. If either gives none, unique_id decides. A 2015 tag or link never gives one.
- A part that's linked to several programs folds into the nearest, and then the first by name and version. Links come before folders, and of a part's several copies, the outermost decides. In a circle of links, the last by name and version is the one that counts. Sharing a tagId is no link.
- A component that may have come in a free suite usually needs no license, and no link folds a paid program into it. One that's sold separately is free only where that suite is installed or a chosen way narrows to it, and takes along its own helpers and its free or unrecognized parts.
- A paid program that would be free only by another product's link or folder counts as if it had no link or folder to any other product. Its own parts stay with it. A suite isn't folded into a free release of itself if that would make a paid component free.
- Components that aren't sold separately count as the fewest suites that include them all. Where suites overlap so much that 10,000 steps of search don't settle that, the fewest found so far are used, and the computer is listed as not settled.
- Where suites list only some versions of a component, the other versions count as the component itself, and can be licensed. So does a version that's too vague to tell, unless a suite that could have it is installed.
- A suite that's known only by components which several suites share can take a license for any of those suites.
- A way to count a computer is any of the equally few sets of suites that its files allow. A suite that could be any of several may also be narrowed to those that include separately sold components on that computer, and then takes them in. That goes for a component of a free suite too, which may be narrowed to a paid one. Separately sold programs alone show no suite, but any way may gather them.
- A computer's usual way is the one that its files and the products give, without the licenses. It leaves that way only if the company is then fewer installations short, with all licenses reassigned. Computers choose in order of name, again and again until none changes. Of equally good ways, one takes its usual way, or else stays as it is, or else takes the one with the fewest new installations.
- Ways are tried only if something is short. Suites that no component, link or license connects choose apart. Trying stops early after 2,000 ways for connected suites, or 10,000 steps of listing their equally few sets, and the best way found is used.
- A suite that's sold separately can be gathered into a larger one, with all that it holds. Only the releases that the terms give for the programs' versions can be on offer, so a `suite_version` of "any" needs a license for any version. A release that's only sold inside a larger suite never is. A gathered suite cites its programs' files in the order of their headings, and then their patches. A patch for the suite itself stays under "Not installations".
- Programs of unknown version can be gathered, as in "Office (version unknown)", on a license for any version. Office 16 leaves them out.
- Whether suites take in the very same programs is judged for each as if it were gathered alone. Such an installation is ordered by its heading. One that earlier suites leave no program isn't gathered.
- Computers first choose as if no license had `covers_components`, and gather only if something is still short. Of equally good ways, a computer then takes one with the fewest gathered suites, then one that's otherwise its usual way, and then, if it gathers any, one with the fewest installations.
- A gathered suite may move to a computer that gathers any release of it, or of any suite in its heading. Both computers otherwise keep their ways. Which of several helpful moves is made can depend on the computers' names.
- A computer's search for what to gather stops early after 10,000 sets of connected suites, and the best found is used. Each suite that it gathers still lessens the shortage.
- A suite with a vague or unknown version takes in the separately sold components of just one release: the one that it's linked to, or else the one that saves the most licenses, then the one with the most components, then the oldest. Its own version stays as vague. Several such suites choose in turn, after those with exact versions.
- Unrecognized products take no license, and don't change the exit code.
- Among the assignments with the least shortage, the fewest units that expire are used, and then the most that were bought for the very release. An expired license has no spare units.
- A symbolic link that leaves its computer's folder or leads nowhere, a tag that's wrapped in other XML, and evidence that's in no computer's folder, are listed as not read.
- Terms with an unknown field, a repeated name or id, or a license that could never apply as written (for an unlisted product, a component that counts as its suite at those versions, or a version finer than `version_parts`) are refused. So is `covers_components`, unless the license's own product is a paid suite that lists, at any version or depth, a paid program that's sold separately.
