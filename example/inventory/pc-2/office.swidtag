<SoftwareIdentity xmlns="http://standards.iso.org/iso/19770/-2/2015/schema.xsd"
    name="Acme Office" version="14.2" tagId="office-14">
  <Entity name="Acme" role="tagCreator softwareCreator"/>
</SoftwareIdentity>
