{
  "machines": [
    {"name": "ash", "zone": "east", "memory_mib": 16384, "cpu_millis": 8000, "drain": true},
    {"name": "birch", "zone": "east", "memory_mib": 16384, "cpu_millis": 8000},
    {"name": "cedar", "zone": "west", "memory_mib": 16384, "cpu_millis": 8000, "drain": true},
    {"name": "elm", "zone": "west", "memory_mib": 16384, "cpu_millis": 8000},
    {"name": "fir", "zone": "north", "memory_mib": 16384, "cpu_millis": 8000},
    {"name": "oak", "zone": "north", "memory_mib": 16384, "cpu_millis": 8000}
  ],
  "services": [
    {"name": "db", "required": 2, "handover": "stop_first", "apart": "zone"},
    {"name": "web", "required": 4, "handover": "start_first", "apart": "machine"},
    {"name": "api", "required": 3, "handover": "start_first"},
    {"name": "queue", "required": 1, "handover": "stop_first", "apart": "machine"},
    {"name": "cache", "required": 2, "handover": "start_first", "apart": "machine"},
    {"name": "batch", "required": 0, "handover": "stop_first"}
  ],
  "workloads": [
    {"name": "db-1", "service": "db", "machine": "ash", "memory_mib": 8192, "cpu_millis": 3000},
    {"name": "db-2", "service": "db", "machine": "cedar", "memory_mib": 8192, "cpu_millis": 3000},
    {"name": "db-3", "service": "db", "machine": "fir", "memory_mib": 8192, "cpu_millis": 3000},
    {"name": "web-1", "service": "web", "machine": "ash", "memory_mib": 2048, "cpu_millis": 1000},
    {"name": "web-2", "service": "web", "machine": "birch", "memory_mib": 2048, "cpu_millis": 1000},
    {"name": "web-3", "service": "web", "machine": "cedar", "memory_mib": 2048, "cpu_millis": 1000},
    {"name": "web-4", "service": "web", "machine": "oak", "memory_mib": 2048, "cpu_millis": 1000},
    {"name": "api-1", "service": "api", "machine": "birch", "memory_mib": 4096, "cpu_millis": 2000},
    {"name": "api-2", "service": "api", "machine": "elm", "memory_mib": 4096, "cpu_millis": 2000},
    {"name": "api-3", "service": "api", "machine": "oak", "memory_mib": 4096, "cpu_millis": 2000},
    {"name": "queue-1", "service": "queue", "machine": "ash", "memory_mib": 1536, "cpu_millis": 500},
    {"name": "queue-2", "service": "queue", "machine": "cedar", "memory_mib": 1536, "cpu_millis": 500},
    {"name": "cache-1", "service": "cache", "machine": "birch", "memory_mib": 3072, "cpu_millis": 500},
    {"name": "cache-2", "service": "cache", "machine": "elm", "memory_mib": 3072, "cpu_millis": 500},
    {"name": "batch-1", "service": "batch", "machine": "oak", "memory_mib": 768, "cpu_millis": 2500}
  ]
}
