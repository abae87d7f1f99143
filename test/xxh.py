# XXH64 of under 32 bytes, which is the hash that src/samples.stet chooses names by.
P1, P2, P3 = 0x9E3779B185EBCA87, 0xC2B2AE3D27D4EB4F, 0x165667B19E3779F9
P4, P5 = 0x85EBCA77C2B2AE63, 0x27D4EB2F165667C5
MASK = 2**64 - 1


def rotate(value, bits):
    value &= MASK
    return (value << bits | value >> 64 - bits) & MASK


def xxh64(data):
    assert len(data) < 32
    state = P5 + len(data)
    while len(data) >= 8:
        lane = rotate(int.from_bytes(data[:8], "little") * P2, 31) * P1
        state, data = rotate(state ^ lane, 27) * P1 + P4, data[8:]
    if len(data) >= 4:
        lane = int.from_bytes(data[:4], "little") * P1
        state, data = rotate(state ^ lane, 23) * P2 + P3, data[4:]
    for byte in data:
        state = rotate(state ^ byte * P5, 11) * P1
    state &= MASK
    state = (state ^ state >> 33) * P2 & MASK
    state = (state ^ state >> 29) * P3 & MASK
    return state ^ state >> 32
