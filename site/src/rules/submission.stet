import json { Json }
import ./ad { Ad }

// An advertisement and its name. This is what's saved to a file.
pub data Submission is Json { title: Text, ad: Ad }
