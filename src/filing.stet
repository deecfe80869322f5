// What an analyst uploads.
import json { Json }
import ./company { Company, Name }

pub data Filing is Json { title: Name, companies: List<Company> = [] }
