#include "timing.h"

#define ROBOT_SECONDS   30  /* one trip between a slot and a drive */
#define THREAD_SECONDS  60
#define EJECT_SECONDS   30
#define SETTLE_SECONDS  5   /* stopping and finding the block after a wind */

#define WIND_RATE  INT64_C(50000000000)  /* bytes a second: 9 TB in 3 minutes */
#define READ_RATE  INT64_C(250000000)

static tl_time seconds_at(tl_bytes bytes, tl_bytes rate)
{
    return (bytes + rate - 1) / rate;
}

static tl_time wind_time(tl_bytes from, tl_bytes to)
{
    if (from == to)
        return 0;
    return SETTLE_SECONDS + seconds_at(from < to ? to - from : from - to, WIND_RATE);
}

tl_time tl_load_time(void)
{
    return ROBOT_SECONDS + THREAD_SECONDS;
}

tl_time tl_unload_time(tl_bytes head)
{
    return wind_time(head, 0) + EJECT_SECONDS + ROBOT_SECONDS;
}

tl_time tl_read_time(tl_bytes head, tl_bytes offset, tl_bytes size)
{
    return wind_time(head, offset) + seconds_at(size, READ_RATE);
}
