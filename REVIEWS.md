# Reviews
Bugs 1, 2, 4, 6, 9 and 10 have since been fixed, within the limits in README.md. In bug 10, a patch's component still needs a `patches` rule, as the owner decided. The other bugs are open.

## 2027-01-08, at a1ac05e

### What I tried
All of this went through the built program.
- 2,000 drawn companies of 40 computers, with nested and free suites, links, folders, superseding and gathering. None panicked, and every file was cited exactly once. On 500 each, I renamed the files, doubled them, removed `covers_components`, or removed the superseded tags, outdated tags and patches. That showed no bug.
- Odd names and encodings, files that are empty or cut short, symbolic links, a named pipe, XML 300,000 levels deep or 300 MB long, and odd terms.
- 10,000 computers with 45,000 single keys (22 s), with named licenses (4 s), and with six suites to gather (4 s). Also 1,000 products on 5,000 computers (10 s), and 10,000 linked tags on one computer (under 1 s).
- By hand, shared helpers, bundled copies, colliding ids, and gaps that README.md and NOTES.md name.

### Bugs, worst first
The first three hide a shortage and exit with 0. In bugs 1 to 4, all the files are on one computer.

**1. A helper that two releases share makes one of them disappear.**

    {"products": [{"name": "Draw", "found_by": [{"name": "Draw*"}]}],
     "licenses": [{"id": "D", "product": "Draw", "quantity": 1, "version": "3"}]}

    <SoftwareIdentity name="Draw" version="3" tagId="draw-3"><Link rel="component" href="swid:h"/></SoftwareIdentity>
    <SoftwareIdentity name="Draw" version="4" tagId="draw-4"><Link rel="component" href="swid:h"/></SoftwareIdentity>
    <SoftwareIdentity name="Draw Shared" version="4.0" tagId="h"/>

- Right: 2 needed, and Draw 4 is short, as it is without the third tag. README.md says that two releases side by side need two units. Only a *versionless* tag's link takes its whole release along, and all of these have versions.
- Got: "1 needed, 1 licensed, 0 short". Draw 4's own tag is cited under Draw 3, on the license for version 3. If the helper's version is 3.0, Draw 3 disappears instead.

**2. A bundled copy hides a separate installation that's known by its tag.** Draw and Plot are paid, and there's one license, for Draw 4. There are no links.

    Draw.app/Contents/Info.plist                    Draw 4
    Draw.app/Contents/Plot.app/Contents/Info.plist  Plot 2.0
    opt/plot.swidtag                                Plot 2.5

- Right: Plot 2 is short, as it is without the second file. The tag is outside Draw.app, and gives another version than the bundled copy. By NOTES.md, another paid product's tag isn't folded even by a folder that it's in.
- Got: "1 needed, 1 licensed, 0 short". Likewise, a helper named Draw 3.9 inside Draw 4's folder hides a Draw 3.0 tag that's outside it.

**3. Another publisher's tag "corrects" a 2009 tag, and makes a paid product free.** Plot is paid, Viewer is free, and there are no licenses. Plot 2 has a 2009 tag with the unique_id `suite` and the tag_creator_regid `regid.2001-01.com.zenith`. Beside it is:

    <SoftwareIdentity name="Viewer" version="1" tagId="suite" tagVersion="1">
      <Entity name="Acme" regid="acme.com" role="tagCreator"/></SoftwareIdentity>

- Right: Plot 2 is short, as it is without `tagVersion="1"`. A unique_id is unique only among its creator's tags, and the owner had the same collision mended for links. NOTES.md lets a higher tagVersion speak for tags with the same tagId, and a 2009 tag has neither.
- Got: "0 needed". Plot is cited as "(outdated)" under the free Viewer.

**4. A plug-in, framework or installer with no CFBundlePackageType needs a license.** Draw 4 is installed and licensed. `Library/QuickLook/Draw.qlgenerator/Contents/Info.plist` has only CFBundleName `Draw` and CFBundleShortVersionString `1.0`.
- Right: nothing is short. README.md says that plug-ins' property lists aren't counted, and NOTES.md that frameworks and plug-ins describe no software.
- Got: Draw 1 is short. The same goes for `Draw.framework/Resources/Info.plist` and `Downloads/Draw.pkg/Contents/Info.plist`.

**5. A helper's `supersedes` link turns 3 seconds into over 3 minutes, where suites overlap heavily.** The terms have the paid products Old and A to H, a suite for each of the 28 pairs of A to H, and no licenses. Each of 10,000 identical computers has a tag at version 1 for Old, for each of A to H, and for an unlisted Helper whose parent is A and which supersedes Old.
- Right: seconds. It takes 3.4 s without that one link, and the owner asked for under a minute on 10,000 computers that have a choice of suites.
- Got: the right totals, after 202 s. With 12 suites of three programs, the link took a run from 4 s to 17 s.

### For the owner to decide
Each of these follows the documents or could be wanted, and each was seen.

These can hide a shortage:
- A link folds a separately sold Word 16 into Office 15, though the terms put it only in Office 16.
- If Draw lists a bundled Plot 2.0 as its component, a separate Plot 2.5 folds into Draw too, even with its own tag and an .app folder that stands alone. README.md warns of this only for versionless tags, where it also happens.
- If Draw 4's tag supersedes Draw 3's inside a Draw.app whose property list still says 3, all three count as Draw 3. No Draw 4 license is asked for, though the replacement has to be "counted".
- Any paid product can supersede another. Word 16 can supersede its own suite, Office 16, and Draw 3 can supersede Draw 4. A link to `swid:suite` supersedes every publisher's 2009 tag with that unique_id.
- A paid plug-in that the terms name is only a number under "Files that describe no software".
- An inventory that's laid out as `london/pc1` and `london/pc2` is taken for one computer, with no warning.

These can report a shortage that isn't there:
- Draw 3 still needs a license if what supersedes it, such as a renamed Canvas 4, isn't in the terms. The ticket says that the link decides, and the report doesn't say why it didn't. This is the open question in NOTES.md.
- The old release's property list or helper still needs a license after its tag is superseded.
- With the pattern `Draw*` and no `patches` rule, Draw Updater.app at version 1.0 needs a Draw 1 license.
- `href="swid:acme.com/Draw%203"` doesn't find `tagId="acme.com/Draw%203"`, so that tag isn't superseded.

## 2027-01-08, a second review, at e13aaa3
The code hasn't changed since the review above, so its bugs are still open, and the numbers go on from there.

### What I tried
All of this went through the built program.
- By hand: helpers that meet suites, editions, one thing tagged in both formats, blank links, supplements, installers, `patches` rules, sparse property lists, odd computer names and repeated JSON keys.
- 1,577 small drawn companies, with mixed `version_parts`, vague versions and gathering. None panicked. Reordering the terms never changed the number short, and buying one more unit never raised it.
- 10,000 computers that gather suites on licenses for named computers or departments (5 to 7 s), and licenses that each list 10,000 computers (24 s). Also 3,000 computers with ten releases of six suites that have their own numbering (15 s), and 20 computers with 3,000 tags each under one catch-all product (11 s).

### Bugs, worst first
Bugs 6 to 8 hide a shortage and exit with 0. Except in bug 13, all the files are on one computer.

**6. A helper that's taken for a suite hides applications that stand alone.**

    {"products": [{"name": "Office", "found_by": [{"name": "Office*"}], "components": [{"product": "Word"}]},
                  {"name": "Word", "sold_separately": true}, {"name": "Draw"}],
     "licenses": [{"id": "D", "product": "Draw", "quantity": 1, "version": "4"}]}

    Draw.app/Contents/Info.plist                        Draw 4
    Draw.app/Contents/Importer.app/Contents/Info.plist  Office Importer 16
    Word.app/Contents/Info.plist                        Word 16

- Right: one is short, as Word 16 is without the second file. By NOTES.md, a program that's sold separately folds only into a suite that lists it, and no folder folds an application that stands alone. Unlike in bug 2, Draw.app holds no copy of what's hidden.
- Got: "1 needed, 1 licensed, 0 short", with Word.app on the Draw license. Likewise, an Office Updater 16 inside Office 15's folder puts Word 16 on an Office 15 license.

**7. Two blank links fold one publisher's product into another's.** Draw and Plot are paid, and there's one license, for Draw 4. Draw 4 and Plot 2 have 2009 tags, with different ids and regids. Each has a part of its template left unfilled:

    In Draw's: <complex_of><software_id><unique_id/><tag_creator_regid/></software_id></complex_of>
    In Plot's: <component_of><software_id><unique_id/><tag_creator_regid/></software_id></component_of>

- Right: Plot 2 is short, as it is without Draw's blank link. Neither link names any tag.
- Got: "1 needed, 1 licensed, 0 short", with Plot cited under Draw. The same goes for 2015 `component` and `parent` links with `href=""`.

**8. A helper's version moves its application into another release of its suite.** Paint is found by `Paint*`. Studio lists Paint 12.0 with the `suite_version` 5, and Paint 12.1 with 6. Paint.app is at 12.0, and has a Paint Helper 12.1 inside it. There's one license, for Studio 6, with no `downgrade_to`.
- Right: Studio 5 is needed, as it is with no helper or with one at 13.0, and it's short. NOTES.md lets the latest of a release's files decide its suites, but also says that helpers count as their application's release "whatever versions they give". No Paint 12.1 is installed.
- Got: Studio 6, and nothing short. With a Studio 5 license in its place, Studio 6 is reported short.

**9. An application with an edition counts twice.** The terms have Draw Pro, found by `{"name": "Draw", "edition": "Pro"}`, and then Draw. There's one license for Draw Pro 4, which `also_covers` Draw.

    Draw.app/Contents/Info.plist  Draw 4.0, id com.acme.draw
    Draw.app/Contents/d.swidtag   Draw 4.0, id com.acme.draw, edition Pro

- Right: one Draw Pro 4, and nothing short. SPEC.md says that one installation described by two files counts once. These agree in folder, name, version and id, and a property list can't give an edition.
- Got: "2 needed, 1 licensed, 1 short", for Draw Pro 4 and Draw 4. The same goes for a 2009 tag in place of the property list. Entering Draw as a separately sold component of Draw Pro avoids it, but README.md points to `also_covers` for editions.

**10. A patch that's tagged in both formats needs a license.** Draw is found by `Draw*`, and Draw 4 is installed and licensed. Its patch has a 2009 tag, with the title Draw Fix, the version 1 and the unique_id `fix`, and also this one:

    <SoftwareIdentity name="Draw Fix" version="1" tagId="fix" patch="true"><Link rel="patches" href="swid:draw-4"/></SoftwareIdentity>

- Right: nothing is short, as without the 2009 tag. The two files describe one thing, which says that it's a patch, and by SPEC.md a patch never needs its own license.
- Got: Draw 1 is short, and the patch's own 2015 tag is cited under it, though it links to Draw 4. Draw 1 is also short for a tag, Draw Fix Library 1, that's linked as a component of the patch.

**11. An application with no name in its property list isn't cited.** `Draw.app/Contents/Info.plist` has only CFBundlePackageType `APPL`, CFBundleExecutable `Draw` and CFBundleShortVersionString `4.0`.
- Right: the file is cited, if only as unrecognized or not read. NOTES.md says that an .app folder's own Info.plist counts, and that no evidence disappears.
- Got: "0 needed", "Files that describe no software: 1" and exit code 0.

**12. A license that can never apply is accepted.** A suite lists Paint 12 in its release 5, and Paint 13 in its release 6. Paint isn't sold separately. A license is for Paint, with the `version` "13" and `downgrade_to` "12".
- Right: the terms are refused, as NOTES.md says for "a component that counts as its suite at those versions".
- Got: a report. With Paint 13 installed, the suite is short with "no eligible license", and nothing says that `sold_separately` is missing.

**13. Keys that are each tied to one computer take minutes in a large company.** 10,000 computers each have tags for 20 paid products, with no suites. Five of the products have a license of quantity 1 for each computer, which names it in `computers`. The rest are bought in bulk.
- Right: seconds. It takes 15 s with all 20 bought in bulk, and each installation has just one eligible license either way.
- Got: the right totals, after 98 s. With ten such products, it took 228 s.

### For the owner to decide
Each of these follows the documents or could be wanted, and each was seen.

These can hide a shortage:
- Every `patches` rule comes before every product, which no document says. If Draw's patches are `Acme*Update*`, the paid Acme Update Manager is a patch, even if it's listed first.
- An installer's tag in Downloads, with the installed tag's id and a higher tagVersion, leaves the installed Draw 4 needing no license.
- An edition that only a supplement gives is printed, but not used. So Draw Pro passes on a license for plain Draw.
- A version that begins with a letter is unknown. So Draw X7, with its own .app folder and the CFBundleVersion 17.0.1, counts as the Draw 3 beside it.
- With bug 8's terms, Paint 12.0 and Paint 12.1 in separate .app folders need only Studio 6. If only 12.1 is in a suite, and that's free, a copy of it inside another application makes the separate 12.0 free too.
- Only a property list's display name is matched, if it has one. Plot is unrecognized if that's "Plot 2024", though its CFBundleName is Plot.
- A property list that holds an array of applications describes no software, with no warning. A tag that's wrapped in other XML does get one.

These can report a shortage or a failure that isn't there:
- Changing two computers at once isn't tried, and that shows with just three. Home has Sheet and Photo, and Business has Sheet and Mail. Photo and Mail are sold separately, and there's one license for each of them and each suite. Computer a has all three programs, b has Sheet and Mail, and c has Photo. One is short, with no warning, but none is if a and b swap names.
- A versionless Office tag that links to Write 16 is short, though an Office 16 license is spare.
- A supplement's `component` link folds a program into another, but its `parent` link doesn't.
- An .app folder whose own tag says that it's a patch still needs a license. So does the copy of Draw inside one whose tag says that it's an installer.
- A preferences file with the date `0000-12-30T00:00:00Z`, or in the old `{ a = b; }` form, can't be read. One such file makes the whole run exit with 3.
