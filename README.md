# licensecount

This program tells a purchaser, before a renewal, how many licenses the company's installed software needs. You give it the software identification tags and application property lists from each computer, and a file that says what you bought. It reports shortages, spare licenses and products that it doesn't recognize, and it cites the files behind each count.

The count is only as good as those files, so read the [limits](#limits) before you rely on a report with no shortage.

## Running it
You need Stet, Python 3.11 or later and a C compiler. From the top of this project, these commands build the program and count the three computers in example/.

    stet build -o tmp/licensecount
    tmp/licensecount example/terms.json example/inventory --on 2027-01-07

```
License count for 3 computers on 2027-01-07
3 needed, 2 licensed, 1 short, 1 unrecognized

Needed
  Product    Needed  Licensed  Short
  Office 14       1         0      1
  Office 16       2         2      0

Licenses
  License  Bought  Used  Spare  Terms
  PO-17         2     2      0  Office 16 back to 14
  PO-22         5     0      5  Draw, any version, through 2027-06-30

Shortages
  Office 14: 1
    pc-2: nothing left of PO-17
      pc-2/office.swidtag: Acme Office, version 14.2, publisher Acme, id office-14

Unrecognized
  Zap 2: 1
    mac-1
      mac-1/Zap.app/Contents/Info.plist: Zap, version 2.0, id org.example.zap

Licensed
  Office 16: 2
    mac-1: PO-17
      mac-1/Sheet.app/Contents/Info.plist: Sheet, version 16.4, id com.acme.sheet
      mac-1/Write.app/Contents/Info.plist: Write, version 16.4, id com.acme.write
    pc-1: PO-17
      pc-1/office.swidtag: Acme Office, version 16.0, publisher Acme, id office-16
      pc-1/fix.swidtag: Security Fix, version 3, publisher Acme, id fix-3 (patch)
```

`--on` is the day on which expiry is judged, and is today (in UTC) if you leave it out. Give a later day to see what would be short without a renewal. The exit code is 0 if nothing is short, 1 for a shortage, 2 if there's no report, and 3 if some evidence couldn't be read, whether or not anything is short.

If you move the program, keep the folder licensecount.foreign beside it. That holds the Python parsers, which run in a sandbox with no access to your files or the network.

## The terms
The terms are a JSON file like [example/terms.json](example/terms.json), with a list of `products` and a list of `licenses`. Below, a *release* is a product at one version, usually a major one such as Draw 4. In a *pattern*, `*` stands for any text, and case doesn't matter.

| A product's field | Meaning |
|-|-|
| `name` (required) | What licenses and suites call it. |
| `found_by` | A list of rules, each with patterns for any of `name`, `id`, `publisher` and `edition`. A file has to match all of one rule, and the first such product wins. Without this, the product is found by its name, in which `*` is only a star. |
| `patches` | Rules of the same kind, for patches whose files don't say that they're patches. |
| `free` | `true` if it needs no license. |
| `version_parts` | How many parts of a version make a release. The default is 1, so 2.5 and 2.6 are both release 2. |
| `components` | Makes it a suite. `{"product": "Write"}` puts Write 16 in release 16 of the suite. Where the numbers differ, write `{"product": "Paint", "version": "13", "suite_version": "6"}`. |
| `sold_separately` | `true` if it needs a license of its own wherever none of its suites is installed. Otherwise a component counts as its suite, at every version that a suite lists. |

| A license's field | Meaning |
|-|-|
| `id`, `product`, `quantity` (required) | Each unit covers one installation. |
| `version` (required) | `"16"` covers every 16.x, and `"any"` covers every version. |
| `downgrade_to` | The oldest version that it covers, or `"any"` for all older ones. |
| `covers_components` | `true` if a unit may also cover a computer's separately sold programs where the suite itself isn't found. The product has to be a paid suite that includes such a program. |
| `also_covers` | A list of other products that a unit may be used for instead, at the same versions: a lesser edition, or one separately sold component. |
| `computers` | A list of patterns for the only computers that may use it. |
| `expires` | The last day on which it can be used. |

## The inventory
The inventory has one folder for each computer, named after it. Every `.swidtag`, `.xml` and `.plist` file below that is read. Tags may follow the 2015 or the 2009 revision of ISO/IEC 19770-2, and property lists may be XML or binary.

A property list with no package type describes no software if it's directly in a folder named Preferences, Contents or Resources, ignoring case. An .app folder's own still counts. A file whose version begins with a number of over 18 digits is listed as not read.

## How it counts
An *installation* is one release on one computer, and a paid one needs one unit of a license. Files that describe the same release count once, and two releases side by side need two units. Patches, installers and supplements are cited, and need no license. This section gives the main rules, the [limits](#limits) give their exceptions, and [NOTES.md](NOTES.md) has the finer rules.

### Suites
A suite and its components are one installation. Components that aren't sold separately show that a suite is there even if it has no file of its own, and they count as the fewest suites that include them all.

Sometimes the files allow more than one *way* to count a computer, and then your licenses choose. A way is any of the equally few sets of suites that the files allow. A suite that could be any of several may also be narrowed to those that include separately sold programs on that computer, and then takes them in. For example, if Sheet comes in both Home and Business, and only Business includes the separately sold Mail, a computer with Sheet and Mail may be counted as one Business. A computer leaves its usual way, which is the one that it would have without your licenses, only if the company is then fewer installations short.

If a computer's suites overlap so much that a search among them stops early, the report lists it under "Suites not settled, so the counts may be too high". That doesn't change the exit code.

### One suite license for separate programs
A Mac has no tag for its suite. If your vendor lets an Office license cover Word, Excel and Outlook, which are also sold separately, say so:

```json
{"id": "S", "product": "Office", "quantity": 2, "version": "16", "covers_components": true}
```

A computer may then be counted with a *gathered* suite. That's one installation of one release, and it takes in all of the computer's separately sold programs that the release surely includes and that would otherwise need their own licenses. It's listed with the installed ones, and its line shows that the suite itself wasn't found:

```
Licensed
  Office 16: 1
    mac-1: S (for Excel 16, Outlook 16, Word 16)
      mac-1/Excel.app/Contents/Info.plist: Excel, version 16.4
      mac-1/Outlook.app/Contents/Info.plist: Outlook, version 16.4
      mac-1/Word.app/Contents/Info.plist: Word, version 16.4
```

- A gathered suite takes only a license with the field, under all of its other terms. It's on offer wherever such a license would be eligible, even one that's used up or has expired, so it can be short.
- A computer may gather several. A program that two include goes to the first by name and version. Suites that would take in the very same programs are one installation, such as "Basic 16 or Pro 16".
- A computer gathers a suite only if the company would be more installations short without it. A suite moves to another computer if that leaves fewer short, or as many short with fewer needed.

### Editions and patches in two files
- **A property list or 2009 tag can't give an edition.** If its computer's counted 2015 tags with the same name and major version all give one edition, it's matched against the terms as if it gave that too. Its line in the report shows only what it says.
- **A 2009 tag with a patch tag's id, name and version is that patch too,** where 1 is the same as 1.0.0.0. It's cited as a patch, wherever the other goes.

### Tags that an upgrade leaves behind
If Draw 4's tag has `<Link rel="supersedes" href="swid:draw-3"/>`, that tag no longer counts on the same computer, whatever its name. It's cited, along with its patches, under the installation that finally replaced it, or the first by name and version if several did:

```
Licensed
  Draw 4: 1
    pc-1: D
      pc-1/draw4.swidtag: Draw, version 4.0, id draw-4
      pc-1/draw3.swidtag: Draw, version 3.0, id draw-3 (superseded)
```

- Patches, installers, supplements and outdated tags neither supersede nor are superseded. A link that leads back to its own tagId, directly or through other such links, is ignored.
- No link makes another paid product free. So a paid product still counts if all that replaced it is another product that's listed as free or unrecognized, or would be in another way to count that computer. If the publisher has renamed it, add the new name to the terms.

### Helpers and bundled copies
A program is *folded* into the one that its tag is linked to as a component, or whose .app folder it's inside. That means that it's cited there, and needs no license of its own. Loose patterns such as `Draw*` also match an application's helpers, so these rules limit what one can hide:

- **A helper never takes a release that it's linked to along into another program,** whatever version it gives, or none. If Draw 3 and Draw 4 both list Draw Shared 4.0, both count, and the helper is cited with Draw 4.
- **A suite that a folder folds takes in nothing from outside that folder,** unless a link says so. If Draw.app holds an Office Importer that matches `Office*`, a separate Word counts as it would without it. The same goes for an Office Updater 16 inside Office 15's folder.
- **A paid program's tag that's in no .app folder follows bundled copies only if one of their versions agrees with its own,** as far as both go. If Draw.app holds Plot 2.0, a tag for Plot 2.0.1 is taken for that copy. With a tag for Plot 2.5, Plot 2 counts, and cites the copy too.

## Limits
### These can hide a shortage
The first four are known bugs.

- A tag with a higher tagVersion makes another publisher's 2009 tag outdated if they happen to have the same id. A paid product can then count as free.
- Two blank links are taken to name the same tag. If Draw has a blank link to a component and Plot has one to a parent, Plot folds into Draw.
- A helper's version can move its application into another release of its suite. If Studio 5 has Paint 12.0 and Studio 6 has Paint 12.1, a Paint Helper 12.1 inside Paint 12.0 makes it Studio 6.
- An application whose property list has no name or identifier isn't cited. It's only a number under "Files that describe no software".

Some software is missed, or is taken for something else:

- A plug-in isn't counted, even if the terms name it. Nor is a property list that holds an array of applications.
- An inventory that's laid out as `london/pc1` and `london/pc2` is taken for one computer, with no warning.
- Only a property list's display name is matched, if it has one. So Plot is unrecognized if that name is "Plot 2024".
- Every `patches` rule comes before every product. If Draw's patches are `Acme*Update*`, the paid Acme Update Manager is a patch.
- A patch "4.0 SP1" with its software's own id and name is taken for that software's 2009 tag at 4.0, since only a version's leading numbers are compared.
- An installer's tag with the installed tag's id and a higher tagVersion leaves that software needing no license.
- An edition that only a supplement gives isn't used, so Draw Pro can pass as plain Draw. A separate plain edition that has no 2015 tag is taken for the edition that has one.
- A version that begins with a letter other than v is unknown, so Draw X7 counts as the Draw 3 beside it. A number after the first that's too large ends the version there, which leaves it vaguer.
- The latest version of a release decides its suite, so separate copies of Paint 12.0 and 12.1 need only Studio 6. If only 12.1 is in a suite, and that's free, even a bundled copy of it makes 12.0 free too.

Some links and folders take in too much:

- A link folds a whole release, whatever its versions. If Draw lists a bundled Plot 2.0 as its component, a separate Plot 2.5 folds into Draw too. A link also folds Word 16 into Office 15, though the terms put it only in Office 16.
- A tag's link takes along a release that the tag counts as and isn't linked to. If only Draw 3 lists Draw Shared 4.0, a Draw 4 beside it folds into Draw 3. A tag with no version can do the same.
- A helper that's taken for a suite can take in that suite's components. If a link folds it, it takes them in from anywhere, apart from those that it's linked to. If nothing folds it, as when it stands alone or is inside one of the suite's own programs, it counts as the suite, even if only those programs list it. A tighter pattern avoids that.
- A separate installation that's known only by its tag is taken for a bundled copy if their versions agree, or either has none. So is one whose tag is inside some .app folder, or that has only a loose property list.
- Any paid product can supersede another, even a later release or its own suite. Such a link also supersedes every publisher's 2009 tag with that id.
- If Draw 4's tag supersedes Draw 3's inside a Draw.app whose property list still says 3, all three count as Draw 3.

### These can report a shortage that isn't there
- The program tries another way for one computer at a time, and moving one gathered suite from one computer to another. Larger changes aren't tried, and might leave fewer short.
- A computer's search for what to gather stops after 10,000 sets of suites. That's always enough for one way with 13 suites on offer. With a suite for every pair of eight programs, computers that have nearly all eight may not be settled.
- Only a superseded tag stops counting, along with its other kinds of link. The old release's property list or component still shows an installation.
- Suites with no version choose their components in turn, and take no version from a linked one.
- An application with an edition counts twice if its files differ in name or major version, or if the product's rule also asks for a publisher or an id that only the tag gives.
- A patch's property list and its components need a `patches` rule, or they count as software. So does its 2009 tag, unless a 2015 tag has the same id, name and version.
- A plug-in's property list with no package type counts as software if it's anywhere but directly in Preferences, Contents or Resources. So do preferences that name an application, as in Preferences/ByHost.
- It's a known bug that a license for a component that isn't marked `sold_separately` can be accepted though it never applies. That happens if it covers a range of versions that the suite lists one by one. The suite is then short, and nothing says why.

### Prices and speed
Prices play no part. One suite that's short is preferred to two programs that are, whatever they cost.

Times vary a lot with the machine. A run on 10,000 computers with 300,000 files took 15 to 75 seconds and about 700 MB, and two minutes with 20,000 single keys. On 10,000 computers that each have two choices of suites, a run took 3 to 30 seconds, and with 12 overlapping suites about 35. With varied mixes of eight separately sold programs and up to 12 suites to gather, it took 5 to 25 seconds, of which the search took about 3 at most.

Two known bugs make a run on 10,000 computers take minutes. One shows where suites overlap heavily and a helper's tag supersedes a paid product. The other shows where several products each have a license for every computer, which names it in `computers`.

## What's proved
`stet prove` proves the statements below for every input. They cover one step at a time, and start from what each file was read and recognized as. **They don't show that separate installations are counted separately,** and the limits above have cases where they aren't.

### Counting installations
These hold in every way to count a computer.

- **Two files that describe one installation count once, if they're recognized as the same product.** Two such software files are cited together, unless the computer's files show two different releases that they could mean. No two recognized installations on a computer could be the same release, gathered suites aside.
- Assuming an edition loses no file, and changes nothing that a file says.
- Every file that was read as software, and isn't a patch, an outdated tag or a superseded one, is cited by an installation.
- **A file that's known to be a patch never needs its own license.** No installation is made only of patches, installers, supplements and outdated tags. A patch can make a tag outdated, by a higher tagVersion. One whose 2015 tag says that it's a patch makes its 2009 tag a patch too. Apart from that, patches don't change what needs a license before suites are gathered.
- **A superseded tag needs no license.** It's cited as superseded, with an installation on the same computer. A tag is superseded only if a software tag with another id has a `supersedes` link to it.
- **Gathering loses no file, and counts none both in a gathered suite and elsewhere.** A program goes in whole, with all of its files.

### Which licenses are eligible
- A license is never eligible for a product that it doesn't name, for a later major version than was bought, or on a computer that none of its patterns matches. An unknown version needs a license for any version.
- A license without `downgrade_to` is eligible for the product and version that were bought, on its computers and through its last day. For a gathered suite, it also needs `covers_components`.
- The comparison of versions refuses a major version that's older than the license allows, and accepts all of a range such as 16 back to 14.

### Assigning licenses
The assignment is checked on every run, and one that passes is proved to keep these rules. One that failed would stop the program.

- **No license is used beyond its quantity, where it isn't eligible, or after its last day.** A gathered suite never takes a license without `covers_components`.
- **No other assignment of eligible licenses leaves fewer installations short,** and nobody is short while a license that they could use has a unit spare. That's for the installations as they were counted.

### The report
- **The totals come from that assignment.** "Needed" is the number of paid installations, and "licensed" and "short" are how many did and didn't get a license. Each license's Bought, Used and Spare numbers are right too.
- Once the report is printed, the exit code is 3 if anything was recorded as not read. Otherwise it's 0 if some assignment licenses every paid installation as counted, and 1 if none does.

## What's only tested
`stet test --scripts` runs the tests. Whatever the last section doesn't state is only tested, including these jobs:

- **Reading.** That covers reading the files and the terms, noticing that a file can't be read, and telling a file's product, version and edition, and whether it's a patch. It includes which edition is assumed, that no patch has a say in that, and comparing the names and versions of a patch's two tags.
- **Counting.** It's only tested that separate installations are counted separately, that each counts as the right release or suite, and that no file is cited twice. So are all the rules for helpers and bundled copies.
- **Upgrades.** It's only tested that a `supersedes` link takes effect, that the tag is cited with the installation that replaced it, and that no other file is cited as superseded.
- **Choosing.** It's only tested which suites are on offer, which programs each takes in and which are chosen, and that counting one computer another way, or moving a gathered suite, wouldn't leave fewer short.
- **Licensing.** It's only tested that eligibility follows the comparison of versions for older versions and ranges. So are bounds on minor versions, matching a pattern, that `also_covers` makes a license eligible, and that no assignment fails its check.
- **Reporting.** That covers laying out the tables, the numbers in the "Needed" table, and the listings of files, patches and unread files.
- **Passing each step's answer to the next.** Most of that is only tested, such as that an installation is matched under its own computer and releases, on the right day, and as gathered if it is.

Besides examples, the tests draw computers and companies at random, and compare the answers with slow, plain models:

- Suites are compared with trying every set of them. Links, free suites and suites with their own numbering are outside that model. A large tangle of suites has to be counted as the fewest, or be listed as not settled.
- The chosen ways and gathered suites are compared with trying every way and every move of one suite. With links, free suites and unknown versions, the ways are compared only with the program's own list, and gathering only has to cite each file once and leave no more short. Suites inside suites, and those with their own numbering, have only examples.
- Superseding is compared with a model that has chains, circles and repeated ids.
- For one paid product, the printed totals, tables, listings and exit code are compared with trying every assignment.

Other tests rename a drawn computer's files, or add some kinds of duplicate, patch or helper, and expect the same count. They also try the rules for links, folders, bundled copies, editions and licenses that expire.

## Finding your way in the code
Start at src/main.stet. It reads the terms and the inventory, lets the licenses choose each computer's way (src/choosing.stet), assigns them (src/allocation.stet) and prints the report. src/folding.stet shows, in order, the steps that turn one computer's files into installations.

A module's tests are beside it. The tests of the whole command are in src/end_to_end/, with a file for each subject, and the scripts in test/ run the built program on large companies and hostile files.
