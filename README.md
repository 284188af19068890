# licensecount

Counts the licenses that a company's installed software needs. It reads software identification tags and application property lists, folds duplicates, patches and suite components into installations, and matches those to what was bought. The report gives shortages, spare licenses and unrecognized products, with the files behind each count.

## Running it
Building needs Python 3.11 or later and a C compiler. Keep the folder licensecount.foreign, which holds the Python parsers, beside the program.

    stet build -o tmp/licensecount
    tmp/licensecount example/terms.json example/inventory --on 2027-01-07

```
License count for 3 computers on 2027-01-07
3 needed, 2 licensed, 1 short, 1 unrecognized

Needed
  Product    Needed  Licensed  Short
  Office 14       1         0      1
  Office 16       2         2      0

Licenses
  License  Bought  Used  Spare  Terms
  PO-17         2     2      0  Office 16 back to 14
  PO-22         5     0      5  Draw, any version, through 2027-06-30

Shortages
  Office 14: 1
    pc-2: nothing left of PO-17
      pc-2/office.swidtag: Acme Office, version 14.2, publisher Acme, id office-14

Unrecognized
  Zap 2: 1
    mac-1
      mac-1/Zap.app/Contents/Info.plist: Zap, version 2.0, id org.example.zap

Licensed
  Office 16: 2
    mac-1: PO-17
      mac-1/Sheet.app/Contents/Info.plist: Sheet, version 16.4, id com.acme.sheet
      mac-1/Write.app/Contents/Info.plist: Write, version 16.4, id com.acme.write
    pc-1: PO-17
      pc-1/office.swidtag: Acme Office, version 16.0, publisher Acme, id office-16
      pc-1/fix.swidtag: Security Fix, version 3, publisher Acme, id fix-3 (patch)
```

`--on` is the day on which expiry is judged, and is today (in UTC) if you leave it out. Give a later day to see what would be short without a renewal. The exit code is 0 if nothing is short, 1 for a shortage, 2 if there's no report, and 3 if some evidence couldn't be read, whether or not anything is short.

Where a computer's files allow several ways to count its suites, the licenses choose. A way is any of the equally few sets of suites that the files allow. A suite that could be any of several may also be narrowed to those that include separately sold components on that computer, and then takes them in. A computer leaves its usual way only if the company is then fewer installations short.

If a computer's suites overlap so much that the search for them, for its best way or for what to gather stops early, the report lists it under "Suites not settled, so the counts may be too high". That doesn't change the exit code.

## The inventory
The inventory has one folder for each computer, named after it. Every `.swidtag`, `.xml` and `.plist` file below that is read: tags of ISO/IEC 19770-2 (2015 or 2009), and property lists in XML or binary.

A property list with no package type describes no software if it's directly in a folder named Preferences, Contents or Resources, ignoring case. An .app folder's own still counts. A file whose version begins with a number of over 18 digits is listed as not read.

### Helpers and bundled copies
A program folds into the one that its tag is linked to as a component, or whose .app folder it's inside. Loose patterns such as `Draw*` also match helpers, so these rules keep one from hiding a shortage:

- **A helper never takes a release that it's linked to along into another program,** whatever version it gives, or none. If Draw 3 and Draw 4 both list Draw Shared 4.0, both count, and the helper is cited with Draw 4.
- **A suite that a folder folds takes in nothing from outside that folder,** unless a link says so. If Draw.app holds an Office Importer that matches `Office*`, a separate Word counts as it would without it. The same goes for an Office Updater 16 inside Office 15's folder.
- **A paid program's tag that's in no .app folder follows bundled copies only if one of their versions agrees with its own,** as far as both go. If Draw.app holds Plot 2.0, a tag for Plot 2.0.1 is taken for that copy. With a tag for Plot 2.5, Plot 2 counts, and cites the copy too.

### Editions and patches in two files
- **A property list or 2009 tag can't give an edition.** If its computer's counted 2015 tags with the same name and major version all give one edition, it's matched against the terms as if it gave that too. Its line in the report shows only what it says.
- **A 2009 tag with a patch tag's id, name and version is that patch too,** where 1 is the same as 1.0.0.0. It's cited as a patch, wherever the other goes.

### Tags that an upgrade leaves behind
If Draw 4's tag has `<Link rel="supersedes" href="swid:draw-3"/>`, that tag no longer counts on the same computer, whatever its name. It's cited, along with its patches, under the installation that finally replaced it, or the first by name and version if several did:

```
Licensed
  Draw 4: 1
    pc-1: D
      pc-1/draw4.swidtag: Draw, version 4.0, id draw-4
      pc-1/draw3.swidtag: Draw, version 3.0, id draw-3 (superseded)
```

- Patches, installers, supplements and outdated tags neither supersede nor are superseded. A link that leads back to its own tagId, directly or through other such links, is ignored.
- No link makes another paid product free. So a paid product still counts if all that replaced it is another product that's listed as free or unrecognized, or would be in another way to count that computer. If the publisher has renamed it, add the new name to the terms.

## The terms
The terms are a JSON file like [example/terms.json](example/terms.json). In a *pattern*, `*` stands for any text, and case doesn't matter.

| A product's field | Meaning |
|-|-|
| `name` (required) | What licenses and suites call it. |
| `found_by` | A list of rules, each with patterns for any of `name`, `id`, `publisher` and `edition`. A file has to match all of one rule, and the first such product wins. Without this, the product is found by its name, in which `*` is only a star. |
| `patches` | Rules of the same kind, for patches whose files don't say that they're patches. |
| `free` | `true` if it needs no license. |
| `version_parts` | How many parts of a version make a release. The default is 1, so 2.5 and 2.6 are both release 2. |
| `components` | Makes it a suite. `{"product": "Write"}` puts Write 16 in release 16 of the suite. Where the numbers differ, write `{"product": "Paint", "version": "13", "suite_version": "6"}`. |
| `sold_separately` | `true` if it needs a license of its own wherever none of its suites is installed. Otherwise a component counts as its suite, at every version that a suite lists. |

| A license's field | Meaning |
|-|-|
| `id`, `product`, `quantity` (required) | Each unit covers one installation. |
| `version` (required) | `"16"` covers every 16.x, and `"any"` covers every version. |
| `downgrade_to` | The oldest version that it covers, or `"any"` for all older ones. |
| `covers_components` | `true` if a unit may also cover a computer's separately sold programs where the suite itself isn't found. The product has to be a paid suite that includes such a program. |
| `also_covers` | A list of other products that a unit may be used for instead, at the same versions: a lesser edition, or one separately sold component. |
| `computers` | A list of patterns for the only computers that may use it. |
| `expires` | The last day on which it can be used. |

### One suite license for separate programs
A Mac has no tag for its suite. If your vendor lets an Office license cover Word, Excel and Outlook, which are also sold separately, say so:

```json
{"id": "S", "product": "Office", "quantity": 2, "version": "16", "covers_components": true}
```

A computer may then be counted with a *gathered* suite. That's one installation of one release, and it takes in all of the computer's separately sold programs that the release surely includes and that would otherwise need their own licenses. It's listed with the installed ones, and its line shows that the suite itself wasn't found:

```
Licensed
  Office 16: 1
    mac-1: S (for Excel 16, Outlook 16, Word 16)
      mac-1/Excel.app/Contents/Info.plist: Excel, version 16.4
      mac-1/Outlook.app/Contents/Info.plist: Outlook, version 16.4
      mac-1/Word.app/Contents/Info.plist: Word, version 16.4
```

- A gathered suite takes only a license with the field, under all of its other terms. It's on offer wherever such a license would be eligible, even one that's used up or has expired, so it can be short.
- A computer may gather several. A program that two include goes to the first by name and version. Suites that would take in the very same programs are one installation, such as "Basic 16 or Pro 16".
- A computer gathers a suite only if the company would be more installations short without it. A suite moves to another computer if that leaves fewer short, or as many short with fewer needed.

## Limits
- No other way for any one computer would leave fewer installations short, unless it's listed as not settled. Nor would moving one gathered suite, so that one computer gives it up and another gathers it. Larger changes aren't tried, and might.
- Prices play no part. One suite that's short is preferred to two programs that are, whatever they cost.
- A computer's search for what to gather stops after 10,000 sets of suites. That's always enough for one way with 13 suites on offer. With a suite for every pair of eight programs, computers that have nearly all eight may not be settled.
- A unit covers one release on one computer. Two releases side by side need two.
- Only the superseded tag stops counting, along with its other kinds of link. The old release's property list or component still shows an installation.
- A tag's link still takes along a release that the tag counts as and isn't linked to. If only Draw 3 lists Draw Shared 4.0, a Draw 4 beside it folds into Draw 3. A tag with no version can do the same.
- A helper that's taken for a suite is held back only where a folder folds it, or from programs that it's linked to. If a link folds it, it takes in other components from anywhere. If nothing folds it, as when it stands alone or is inside one of the suite's own programs, it counts as the suite, even if those programs share it.
- A separate installation that's known only by its tag is still taken for a bundled copy if their versions agree, or either has none. So is one whose tag is inside some .app folder, or that has only a loose property list. A link folds the whole release, whatever its versions.
- Versionless suites choose their components in turn, and take no version from a linked one.
- An application with an edition still counts twice if its files differ in name or major version, or if the product's rule also asks for a publisher or an id that only the tag gives. A separate plain edition that has no 2015 tag is taken for the edition that has one.
- A patch's property list and its components need a `patches` rule, or they count as software. So does its 2009 tag, unless a 2015 tag has the same id, name and version. Only a version's leading numbers are compared, so a patch "4.0 SP1" with its software's own id and name is taken for that software's 2009 tag at 4.0.
- Only a version's first number is refused for its size. A later one that's too large ends the version there, which leaves it vaguer.
- Plug-ins' property lists aren't counted. But one with no package type counts as software if it's anywhere but directly in Preferences, Contents or Resources, and so do preferences that name an application, as in Preferences/ByHost.

## What's proved
The proofs cover the steps below one at a time. Passing each step's answer to the next is mostly only tested: for example, that an installation is matched under its own computer and releases, on the right day, and as gathered if it is. So is telling a file's product, version and edition, and whether it's a patch.

### Counting installations
These hold in every way to count a computer. **It isn't proved that separate installations are counted separately,** or that each counts as the right release or suite. That's only tested, as are all the rules for helpers and bundled copies. The limits above and [REVIEWS.md](REVIEWS.md) have cases where it fails and hides a shortage.

- **Two files that describe one installation count once.** Two software files for the same product are cited together, unless the computer's files show two different releases that they could mean. No two recognized installations on a computer could be the same release, gathered suites aside.
- Assuming an edition loses no file, and changes nothing that a file says. Which edition is assumed, and that no patch has a say in it, are only tested.
- Every software file that isn't a patch, an outdated tag or a superseded one is cited by an installation. That none is cited twice is only tested.
- **A patch never needs its own license.** No installation is made only of patches, installers, supplements and outdated tags. A patch can make a tag outdated, by a higher tagVersion. One whose 2015 tag says that it's a patch makes its 2009 tag a patch too, though comparing their names and versions is only tested. Apart from that, patches don't change what needs a license before suites are gathered.
- **A superseded tag needs no license.** It's cited as superseded, with an installation on the same computer. A tag is superseded only if a software tag with another id has a `supersedes` link to it. It's only tested that such a link does take effect, that the installation is the one that replaced the tag, and that no other file is cited as superseded.
- **Gathering loses no file, and counts none both in a gathered suite and elsewhere.** A program goes in whole, with all of its files. Which suites are on offer, which programs each takes in and which suites are chosen are only tested.

### Which licenses are eligible
- A license is never eligible for a product that it doesn't name, for a later major version than was bought, or on a computer that none of its patterns matches. An unknown version needs a license for any version.
- A license without `downgrade_to` is eligible for the product and version that were bought, on its computers and through its last day. For a gathered suite, it also needs `covers_components`.
- The comparison of versions refuses a major version that's older than the license allows, and accepts all of a range such as 16 back to 14. That eligibility follows it in those two cases is only tested. So are bounds on minor versions, matching a pattern, and that `also_covers` makes a license eligible.

### Assigning licenses
The assignment is checked on every run, and one that passes is proved to keep these rules. One that failed would stop the program, and that none does is only tested.

- **No license is used beyond its quantity, where it isn't eligible, or after its last day.** A gathered suite never takes a license without `covers_components`.
- **No other assignment of eligible licenses leaves fewer installations short,** and nobody is short while a license that they could use has a unit spare. That's for the installations as they were counted. That counting one computer another way, or moving a gathered suite, wouldn't leave fewer short is only tested.

### The report
- **The totals come from that assignment.** "Needed" is the number of paid installations, and "licensed" and "short" are how many did and didn't get a license. Each license's Bought, Used and Spare numbers are right too. Laying those out as a table, the "Needed" table and the listings of files are only tested.
- Once the report is printed, the exit code is 3 if anything was recorded as not read. Otherwise it's 0 if some assignment licenses every paid installation as counted, and 1 if none does. Noticing that a file can't be read is only tested.

## What's only tested
- Folding suites is compared with a plain model on drawn catalogs: the fewest suites are inferred, one release includes all that an installation cites, and nothing is counted beside a suite that surely includes it. Links, free suites and suites with their own numbering are outside that model, and have examples.
- On drawn companies, the chosen ways are compared with trying every set of suites: no other way for one computer leaves fewer short, and one that left its usual way would leave more short by going back. With links, free suites and unknown versions, they're compared only with the program's own list of ways. Suites inside suites have an example.
- On drawn companies, gathering is compared with a plain model that tries every set of suites: no more are short than without `covers_components`, each gathered suite lessens the shortage, no other way for one computer leaves fewer short, and no move leaves fewer short or as many with fewer needed. With links, free suites and unknown versions, only the first of those is checked, along with the citations. Suites inside suites, and those with their own numbering, have examples.
- With drawn links and folders, and in every way, no suite counts as a product that's listed in it, and a paid product is free only where the terms put it in a free suite. Links of 2009 are tried with each pairing of regids.
- On drawn computers, superseding is compared with a plain model, with chains, circles and repeated ids. In every way, the other files count as they would without the superseded tags, and no such link makes another paid product free.
- A tangle of suites is counted as the fewest, or its computer is listed as not settled.
- The counts are the same whatever the files are named, and a second file in other words changes none, unless the first is superseded. Both are tried on drawn computers.
- In drawn .app folders, an application that stands alone always counts, and neither its own tags and helpers nor a patch's contents add anything.
- A drawn helper that several releases share changes no need, and is cited with the release that its version gives.
- On drawn catalogs, and in every way, what's outside a folder counts as it would without the suite that the folder folds. So do programs that share a suite which a link folds.
- On drawn versions, a tag in no folder follows bundled copies just when it agrees with one.
- Among drawn tags, a property list or 2009 tag counts as the one edition that the counted ones give, or else as none.
- On drawn computers, a patch's 2009 tag is cited beside its 2015 tag, and changes nothing else.
- On drawn purchases, licenses that expire are used only for what the others leave short.
- For drawn companies with one paid product, the printed totals, tables, listings and exit code are compared with trying every assignment.
- Reading the files and the terms, recognizing products, and citing patches and unread files.

The parsers run in a sandbox, with no access to your files or the network. A run on 10,000 computers with 300,000 files took 15 to 25 seconds and 660 MB. On 10,000 computers that each have two choices of suites, a run took 3 to 7 seconds, and with 12 overlapping suites about 35. With varied mixes of eight separately sold programs and up to 12 suites to gather, it took 5 to 25 seconds, of which the search took about 3 at most.
