"""The Python side of parsers.stet."""
import plistlib
import re
from urllib.parse import unquote
from xml.etree import ElementTree

from stet import Bundle, Link, Malformed, Tag


def parse(parser, contents):
    """Both parsers raise many kinds of exception for a damaged file, so this catches them all."""
    try:
        return parser(contents)
    except Exception as error:
        raise Malformed(str(error) or type(error).__name__)


def load_xml(contents):
    try:
        return ElementTree.fromstring(contents)
    except ValueError:
        # The parser can't decode encodings such as Shift_JIS itself.
        declared = re.match(rb"""<\?xml[^>]*encoding\s*=\s*["']([\w.-]+)""", contents)
        if declared is None:
            raise
        return ElementTree.fromstring(contents.decode(declared[1].decode()))


def load_plist(contents):
    """Left to guess, plistlib refuses XML that begins with a DOCTYPE or a comment."""
    return plistlib.loads(contents, fmt=plistlib.FMT_BINARY if contents.startswith(b"bplist") else plistlib.FMT_XML)


def read_tag(contents):
    root = parse(load_xml, contents)
    readers = {"SoftwareIdentity": tag_of_2015, "software_identification_tag": tag_of_2009}
    if kind_of(root) in readers:
        return readers[kind_of(root)](root)
    if any(kind_of(element) in readers for element in root.iter()):
        raise Malformed("a tag inside other XML needs a file of its own")
    return None


def is_property_list(contents):
    return kind_of(parse(load_xml, contents)) == "plist"


def kind_of(element):
    return element.tag.rpartition("}")[2]


def first_attribute(elements, name):
    return next((element.get(name) for element in elements if element.get(name)), "")


def tag_of_2015(root):
    def entity(role):
        entities = root.findall("{*}Entity")
        return first_attribute([each for each in entities if role in each.get("role", "").split()], "name")

    return Tag(
        is_of_2009=False,
        name=root.get("name", ""),
        version=root.get("version", ""),
        publisher=entity("softwareCreator") or entity("tagCreator"),
        edition=first_attribute(root.findall("{*}Meta"), "edition"),
        tag_id=root.get("tagId", ""),
        creator="",
        tag_version=root.get("tagVersion", ""),
        patch=root.get("patch", ""),
        corpus=root.get("corpus", ""),
        supplemental=root.get("supplemental", ""),
        links=[Link(link.get("rel", ""), unquote(link.get("href", "")), "") for link in root.findall("{*}Link")],
    )


def tag_of_2009(root):
    def elements(path, parent=root):
        return parent.findall("/".join("{*}" + step for step in path.split("/")))

    def texts(path, parent=root):
        return [(element.text or "").strip() for element in elements(path, parent)]

    def text(path, parent=root):
        return next(iter(texts(path, parent)), "")

    numbers = [text("product_version/numeric/" + part) for part in ["major", "minor", "build", "review"]]
    is_numbered = any(number.strip("0") for number in numbers)
    return Tag(
        is_of_2009=True,
        name=text("product_title"),
        version=".".join(numbers).rstrip(".") if is_numbered else text("product_version/name"),
        publisher=text("software_creator/name"),
        edition="",
        tag_id=text("software_id/unique_id"),
        creator=text("software_id/tag_creator_regid"),
        tag_version="",
        patch="",
        corpus="",
        supplemental="",
        links=[
            Link(relation, target, text("tag_creator_regid", software_id))
            for relation, element in [("parent", "component_of"), ("component", "complex_of")]
            for software_id in elements(element + "/software_id")
            for target in texts("unique_id", software_id)
        ],
    )


def read_bundle(contents):
    top = parse(load_plist, contents)
    if top is None:
        raise Malformed("not a property list")

    def text(key):
        value = top.get(key) if isinstance(top, dict) else None
        return parse(str, value) if type(value) in (str, int, float) else ""

    return Bundle(
        package_type=text("CFBundlePackageType"),
        identifier=text("CFBundleIdentifier"),
        name=text("CFBundleName"),
        display_name=text("CFBundleDisplayName"),
        short_version=text("CFBundleShortVersionString"),
        build_version=text("CFBundleVersion"),
    )
