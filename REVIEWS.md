# Reviews

## 2027-01-08, at a1ac05e

### What I tried
All of this went through the built program.
- 2,000 drawn companies of 40 computers, with nested and free suites, links, folders, superseding and gathering. None panicked, and every file was cited exactly once. On 500 each, I renamed the files, doubled them, removed `covers_components`, or removed the superseded tags, outdated tags and patches. That showed no bug.
- Odd names and encodings, files that are empty or cut short, symbolic links, a named pipe, XML 300,000 levels deep or 300 MB long, and odd terms.
- 10,000 computers with 45,000 single keys (22 s), with named licenses (4 s), and with six suites to gather (4 s). Also 1,000 products on 5,000 computers (10 s), and 10,000 linked tags on one computer (under 1 s).
- By hand, shared helpers, bundled copies, colliding ids, and gaps that README.md and NOTES.md name.

### Bugs, worst first
The first three hide a shortage and exit with 0. In bugs 1 to 4, all the files are on one computer.

**1. A helper that two releases share makes one of them disappear.**

    {"products": [{"name": "Draw", "found_by": [{"name": "Draw*"}]}],
     "licenses": [{"id": "D", "product": "Draw", "quantity": 1, "version": "3"}]}

    <SoftwareIdentity name="Draw" version="3" tagId="draw-3"><Link rel="component" href="swid:h"/></SoftwareIdentity>
    <SoftwareIdentity name="Draw" version="4" tagId="draw-4"><Link rel="component" href="swid:h"/></SoftwareIdentity>
    <SoftwareIdentity name="Draw Shared" version="4.0" tagId="h"/>

- Right: 2 needed, and Draw 4 is short, as it is without the third tag. README.md says that two releases side by side need two units. Only a *versionless* tag's link takes its whole release along, and all of these have versions.
- Got: "1 needed, 1 licensed, 0 short". Draw 4's own tag is cited under Draw 3, on the license for version 3. If the helper's version is 3.0, Draw 3 disappears instead.

**2. A bundled copy hides a separate installation that's known by its tag.** Draw and Plot are paid, and there's one license, for Draw 4. There are no links.

    Draw.app/Contents/Info.plist                    Draw 4
    Draw.app/Contents/Plot.app/Contents/Info.plist  Plot 2.0
    opt/plot.swidtag                                Plot 2.5

- Right: Plot 2 is short, as it is without the second file. The tag is outside Draw.app, and gives another version than the bundled copy. By NOTES.md, another paid product's tag isn't folded even by a folder that it's in.
- Got: "1 needed, 1 licensed, 0 short". Likewise, a helper named Draw 3.9 inside Draw 4's folder hides a Draw 3.0 tag that's outside it.

**3. Another publisher's tag "corrects" a 2009 tag, and makes a paid product free.** Plot is paid, Viewer is free, and there are no licenses. Plot 2 has a 2009 tag with the unique_id `suite` and the tag_creator_regid `regid.2001-01.com.zenith`. Beside it is:

    <SoftwareIdentity name="Viewer" version="1" tagId="suite" tagVersion="1">
      <Entity name="Acme" regid="acme.com" role="tagCreator"/></SoftwareIdentity>

- Right: Plot 2 is short, as it is without `tagVersion="1"`. A unique_id is unique only among its creator's tags, and the owner had the same collision mended for links. NOTES.md lets a higher tagVersion speak for tags with the same tagId, and a 2009 tag has neither.
- Got: "0 needed". Plot is cited as "(outdated)" under the free Viewer.

**4. A plug-in, framework or installer with no CFBundlePackageType needs a license.** Draw 4 is installed and licensed. `Library/QuickLook/Draw.qlgenerator/Contents/Info.plist` has only CFBundleName `Draw` and CFBundleShortVersionString `1.0`.
- Right: nothing is short. README.md says that plug-ins' property lists aren't counted, and NOTES.md that frameworks and plug-ins describe no software.
- Got: Draw 1 is short. The same goes for `Draw.framework/Resources/Info.plist` and `Downloads/Draw.pkg/Contents/Info.plist`.

**5. A helper's `supersedes` link turns 3 seconds into over 3 minutes, where suites overlap heavily.** The terms have the paid products Old and A to H, a suite for each of the 28 pairs of A to H, and no licenses. Each of 10,000 identical computers has a tag at version 1 for Old, for each of A to H, and for an unlisted Helper whose parent is A and which supersedes Old.
- Right: seconds. It takes 3.4 s without that one link, and the owner asked for under a minute on 10,000 computers that have a choice of suites.
- Got: the right totals, after 202 s. With 12 suites of three programs, the link took a run from 4 s to 17 s.

### For the owner to decide
Each of these follows the documents or could be wanted, and each was seen.

These can hide a shortage:
- A link folds a separately sold Word 16 into Office 15, though the terms put it only in Office 16.
- If Draw lists a bundled Plot 2.0 as its component, a separate Plot 2.5 folds into Draw too, even with its own tag and an .app folder that stands alone. README.md warns of this only for versionless tags, where it also happens.
- If Draw 4's tag supersedes Draw 3's inside a Draw.app whose property list still says 3, all three count as Draw 3. No Draw 4 license is asked for, though the replacement has to be "counted".
- Any paid product can supersede another. Word 16 can supersede its own suite, Office 16, and Draw 3 can supersede Draw 4. A link to `swid:suite` supersedes every publisher's 2009 tag with that unique_id.
- A paid plug-in that the terms name is only a number under "Files that describe no software".
- An inventory that's laid out as `london/pc1` and `london/pc2` is taken for one computer, with no warning.

These can report a shortage that isn't there:
- Draw 3 still needs a license if what supersedes it, such as a renamed Canvas 4, isn't in the terms. The ticket says that the link decides, and the report doesn't say why it didn't. This is the open question in NOTES.md.
- The old release's property list or helper still needs a license after its tag is superseded.
- With the pattern `Draw*` and no `patches` rule, Draw Updater.app at version 1.0 needs a Draw 1 license.
- `href="swid:acme.com/Draw%203"` doesn't find `tagId="acme.com/Draw%203"`, so that tag isn't superseded.
