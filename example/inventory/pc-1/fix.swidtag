<SoftwareIdentity xmlns="http://standards.iso.org/iso/19770/-2/2015/schema.xsd"
    name="Security Fix" version="3" tagId="fix-3" patch="true">
  <Entity name="Acme" role="tagCreator softwareCreator"/>
  <Link rel="patches" href="swid:office-16"/>
</SoftwareIdentity>
