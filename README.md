# Size Packs for Stores

A command that repairs broken size runs by proposing a few parcels between stores. See SPEC.md.
