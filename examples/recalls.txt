beans lot B-101
lot X-9  # whatever the product
