<SoftwareIdentity xmlns="http://standards.iso.org/iso/19770/-2/2015/schema.xsd"
    name="Acme Office" version="16.0" tagId="office-16">
  <Entity name="Acme" role="tagCreator softwareCreator"/>
</SoftwareIdentity>
