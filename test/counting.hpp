// An allocator that counts the bytes that the library holds.
#pragma once

#include <algorithm>
#include <cstddef>
#include <cstring>

#include "check.hpp"

static size_t held = 0, most_held = 0;

struct alignas(std::max_align_t) Header {
  size_t size;
};

static void *resize(void *block, size_t size) {
  Header *header = block ? static_cast<Header *>(block) - 1 : nullptr;
  held += size - (header ? header->size : 0);
  most_held = std::max(most_held, held);
  header = static_cast<Header *>(std::realloc(header, sizeof(Header) + size));
  CHECK(header);
  header->size = size;
  return header + 1;
}

static void release(void *block) {
  if (!block) return;
  Header *header = static_cast<Header *>(block) - 1;
  held -= header->size;
  std::free(header);
}

static const stitcher_Allocator counting = {
    [](size_t size) { return resize(nullptr, size); },
    [](size_t size) { return std::memset(resize(nullptr, size), 0, size); },
    resize,
    release,
};
